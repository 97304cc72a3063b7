# Breaks at Sunset

A Gulf hotel's Ramadan break sheet. Staff ask for a break at iftar, or offer to go later, and can withdraw a run of days in one step. The app arranges each desk's waves from sunset, with those who have waited most on earlier days first. A planner keeps a roster of shifts, so that only those at work get a place, and publishes the sheet. Everyone sees their own time. NOTES.md has the rules.

    ADMIN_EMAIL=you@example.com ADMIN_PASSWORD=a-long-password stet run --watch

Open http://127.0.0.1:8081 and sign in with those. Add the desks and the people, then paste the month's sunsets under Sheets, where you also choose the hotel's clock. Shifts are optional, and go under Roster. Mail is printed in the terminal. This and the tests need Node 22.15 or later, and one script needs Python 3.

    stet prove --thorough && stet test --thorough --scripts

## What's proved
The proofs take Stet's store and sign-in on trust, and say nothing of a call that panics, which saves nothing. They also take the hotel's date and minute from share/hotel_clock.stet, which is only tested.

Of every change that the server can save, including any that's added later:
- A published break changes only through a planner. All that staff can do to a published sheet is add a break of their own, and only until 60 minutes after its sunset. That they aren't refused sooner is only tested.
- A change that makes a request leaves everyone in their wave, even if a planner enters it.
- While a sheet stays published, no change alters both a desk's breaks and its limit. So a move can't make room for itself.
- No change leaves someone with a break still to take at one desk while they work at another.
- No change leaves a break still to come in a wave that begins outside its owner's shift, or for someone who isn't on duty. Anyone at End of shift is on duty, and has it at the minute that their shift ends.
- After a correction of today's sunset or of the clock, no wave on today's published sheet has a time that has gone, or leaves before the end of a break that had begun, at any desk. That end binds later corrections too. That a safe correction is accepted, and which time a refusal names, are only tested.
- Once a published sheet has reached its sunset, it stays published with the same break length, whatever is done to the sunset or the clock.
- Only you or a planner can change your request.
- Only a planner changes the desks, who works at them, their shifts, the days or the hotel's clock.
- A day that's over never changes, and choosing another clock doesn't bring it back. Setting the machine's own clock back would.
- Every break has a request, is on a published day and at a desk that exists, and ends by midnight. Nobody works at a desk, or has a request or a shift on a day, that doesn't exist.

Of publishing:
- Someone's minutes are the sum of their published waits in the 60 days before, at any desk, each counted from its own day's sunset.
- The sheet that's saved has everyone at each desk who asked and is on duty, and nobody else, in the order that NOTES.md gives. It fills each wave to that day's limit, from the first that hasn't left. Someone gets End of shift just when the next place would begin at or after their shift's end.
- So on that sheet, if you asked for iftar and have a wave, anyone at your desk in an earlier wave asked for it too, and has waited at least as long.
- That a good draft isn't refused, that it's the one that the planner saw, and that a day has the limit that was last chosen for it or its desk, are only tested.

Of the function that saves a request for one day (that it's given the day and the choice that were sent is only tested):
- Nobody at a desk is refused for a draft, unless its day is over, and the choice that they made is the one that's saved.
- A late request for iftar gets the first free place at their desk that hasn't left. A late offer gets the first such place that's ahead of nobody in a wave. Either gets End of shift if that place is too late, and is refused if the person isn't on duty or their shift has ended. That neither is refused while it has such a place and requests are open, and what a refusal says, are only tested.

Of "No break for a run of days":
- It withdraws each of your requests and offers in the run, except on a day when you have a published break. Its answer names just those days. How many it says were withdrawn is only tested.
- It changes nothing else, so no colleague's request, no shift and no published break, even if you're a planner.
- It's refused just when you have no desk, the last day is before the first, or the run has a day with a sunset that's over. It then changes nothing.

Of the functions behind a planner's changes:
- A move, a swap or a removal keeps the limit, adds nobody, and leaves everyone else in their wave. A new limit leaves the breaks alone.
- They refuse a move, a swap or a limit only if it would overfill a wave. That they're given what the planner chose, and the server's other reasons to refuse, are only tested.

Of the function that fits a published sheet to a new shift, sunset, length or clock:
- It leaves alone each limit, each wave that has left, and each break that still suits its owner's shift.
- Everyone whose break it changes is in the list that it returns.
- What that list says of each, that the planner is shown it and nothing else is saved, that nobody new is added, and where and in what order people are placed afresh, are only tested. So is which people and days a change to the roster reaches.

Of what the server tells staff:
- Each day in your overview has that day's evening, your own shift and choice, and your own wave or End of shift if you have one. Which days it lists is only tested.
- With the published breaks as they are, a colleague's request or shift makes no difference to your overview, or to the answer when you ask for a day or withdraw a run of days.
- When a colleague withdraws a run of days, your overview stays as it was. Your time on a sheet that's published afterward can still depend on it.

## What's checked on every save
No wave is over its desk's limit, whatever a planner does. It's proved that waves don't overlap, so at no minute does the sheet have more of a desk's breaks under way than that. Nobody has two breaks on one day.

That's about the sheet as it stands, and not about who has really left. The app can't know who has when a planner moves or removes someone whose break is under way. So that's the planner's call, and it can leave a desk short.

A new release also checks that the saved rows agree with one another, as NOTES.md lists, and doesn't start if they don't.

## What's only tested
Everything else, including all that the page shows, the planner's view of a sheet and of the minutes, races, lost replies and restarts, and a month for 1,000 people whose shifts then all change. src/model.tests runs generated requests, withdrawn runs, shifts, corrections, changes, moves of desk and pauses on both the server and a plain model, and compares what's refused, the time or advice that a refusal gives, what a planner is asked to confirm, every sheet and everyone's minutes.

The rest of privacy is tested too. The compiler lets only a few listed functions look inside a shift, a request or a rota, but any of the server's code can see who has one. So tests compare what a colleague is sent with and without someone's shift, request, withdrawn run or break. Your own published time, or a refused late offer, can still hint at how many at your desk asked, and a printed sheet shows everyone's name and time, including End of shift.

## Where to read
- src/rota.stet shares out the breaks, share/evening.stet turns waves into times, and share/hours.stet says who is on duty.
- src/fitting.stet fits a published sheet to its shifts again, and says who that affects.
- src/state.stet has what's saved and its rules, and src/access.stet says who sees what.
- src/fairness.stet defines a fair sheet, src/soundness.stet says how the saved rows agree, src/under_way.stet says what can't happen to an evening that has begun, and src/privacy.stet proves that a request and a shift stay secret.
- The other files in src/ export what the screens in site/src/ call.

The page uses Stet's look, data tables, dialogs, menus, toasts and icons, and combobox's MultiSelect for choosing people. It leaves out extra/sortable, since waves are usually full, so a planner's change is mostly a swap, which a drop can't say. The waves and the calendar are cards and not data tables, so that they wrap on a phone and on paper. A desk is chosen with a plain select, since a hotel has few. The roster leaves out data_table's grid, since a planner sets a run of days in one step and not a cell at a time.

## Putting it online
Stet's pages are experimental.

A release that has shifts opens older data, but an older release can't open what it then saves. So take a backup before that upgrade.

For a hosting service, run `stet release --verify --target x86_64-linux-gnu` and then `stet deploy docker`, which adds a Dockerfile and out/backup. Ship everything in out/, and give it these settings. `stet doc DEPLOY BACKUPS` has the rest.
- HOST=0.0.0.0 serves other machines, and PORT is 8080 by default. HOSTS lists the names that people call it by, separated by commas, such as notes.example.com or a router's nas.lan or nas.fritz.box. The server refuses any other, apart from an address or a local name such as localhost.
- STET_BEHIND_PROXY=https says that a proxy in front of it handles TLS. With no proxy, as on a local network, set it to `none`. Passwords and cookies then travel unencrypted.
- DATA is the folder that it saves in, which has to be on a disk that lasts. After the first start, set DATA_THERE=1, so that it won't start empty if that disk is missing. Back it up with `out/backup --from FOLDER --to NEW_FOLDER`, and never with cp.
- ADMIN_EMAIL and ADMIN_PASSWORD add an admin. Use an address that's yours, since its mail can reset the password. If no admin can sign in, a new address adds another. Admins make planners, and can demote or disable each other.
- SMTP is the mail relay's HOST:PORT, and SMTP_LOGIN is user:password@HOST if it needs a login. MAIL_FROM is the sender's address, and SITE_URL is where a mail's links lead.
