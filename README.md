# Breaks at Sunset

A Gulf hotel's Ramadan break sheet. Staff ask for a break at iftar, or offer to go later, and can withdraw a run of days in one step. The app arranges each desk's waves from sunset, with those who have waited most on earlier days first. A planner keeps a roster of shifts, so that only those at work get a place, and publishes the sheet. Everyone sees their own time. NOTES.md has the rules.

    ADMIN_EMAIL=you@example.com ADMIN_PASSWORD=a-long-password stet run --watch

Open http://127.0.0.1:8081 and sign in with those. Add the desks and the people, then paste the month's sunsets under Sheets, where you also choose the hotel's clock. Shifts are optional, and go under Roster. Mail is printed in the terminal. This and the tests need Node 22.15 or later, and one script needs Python 3. The tests of layout need Chromium.

    stet prove --thorough && stet test --thorough --scripts

## What's proved
A *wave* is the people who leave a desk together, and a desk's *limit* is how many that may be. Someone whose shift ends before their turn gets *End of shift* in place of a wave. A sheet is a *draft* until it's published, and a request after that is *late*.

These gaps apply throughout:
- The proofs take Stet's store and sign-in on trust. They say nothing of a call that panics, which saves nothing.
- Working out the hotel's date and minute, in share/hotel_clock.stet, is only tested.
- Most of the rules say what can't happen. Unless one says otherwise, it's only tested that a good change is accepted, and what a refusal says.
- The proofs know people and desks by their ids. It's only tested that the right name is shown for each, and a desk's name can change, even on a past sheet.

Of every change that the server can save, including any that's added later:
- A published break changes only through a planner. Staff can only add a break of their own, and only until 60 minutes after that day's sunset.
- Making a request moves nobody who has a published break, even if a planner enters it.
- On a published sheet, a desk's breaks and its limit never change in the same step. So a move can't make room for itself.
- Nobody has a break still to take at one desk while they work at another.
- A wave that's still to come has only people who are on duty at sunset, and begins within each one's shift. Anyone at End of shift is on duty too, and has it at the minute that their shift ends.
- After a correction of today's sunset or of the clock, no wave on today's published sheet has a time that has gone. Nor does one leave before a break that had begun at any desk is over, however many corrections follow.
- Once a published sheet has reached its sunset, it stays published with the same break length, whatever is done to the sunset or the clock.
- Only you or a planner can change your request.
- A person's name is never replaced or removed.
- Only a planner changes the desks, who works at them, their shifts, the days or the hotel's clock.
- Once a day is over, its sunset, break length, shifts, requests and breaks never change. Choosing another clock doesn't bring it back, though setting the machine's own clock back would.
- Every break has a request, is on a published day and at a desk that exists, and ends by midnight. Everyone's desk exists, and so does the day of each request and shift.

Of a sheet at the moment that it's published:
- It has everyone at each desk who asked and is on duty, and nobody else.
- Those who asked for iftar go before those who offered to go later. Within each group, the most minutes go first, then the fewest breaks at sunset, and then the earliest request.
- Someone's minutes are the sum of their published waits in the 60 days before, at any desk, each counted from its own day's sunset.
- Each wave is filled to that day's limit, beginning with the first that hasn't left. Someone gets End of shift exactly when the next place would begin at or after their shift's end.
- So if you asked for iftar and have a wave, anyone at your desk in an earlier wave asked for it too, and has waited at least as long.
- It's only tested that this is the draft that the planner saw, and that its limits are the ones that were last chosen.

Of what the server sends to a planner:
- A day's sheet has everyone at a desk who asked, either with a break or listed apart at their own desk. Which of the two lists they're in, and that nobody else is in them, is only tested.
- Requests has the saved choice of each person that it lists.

Of a planner's adding or inviting someone:
- Nobody who was already there gets another name or desk, and no shift, request, break or day changes. So nobody's minutes do.
- It's only tested that roles stay too, and that an address that's invited under another name is refused.

Of "No break for a run of days":
- It withdraws each of your requests and offers in the run, except on days when you have a published break. Its answer names exactly those days. Its count of what was withdrawn is only tested.
- It changes nothing else, so no colleague's request, no shift and no published break, even if you're a planner.
- It's refused exactly when you have no desk, the last day is before the first, or the run has a day that's over. A past date with no sunset doesn't count. A refused run changes nothing.

Of what the server sends to your own screen:
- Each day has its own sunset and break length, your shift and choice, and your wave or End of shift if you have one. Which days are listed is only tested.
- A colleague's request or shift makes no difference to that, or to the answer when you ask for a day or withdraw a run. Nor does a colleague's run change your screen. Either can still affect the time that you're given on a published sheet.

The rest is proved of the functions that work out a change. It's only tested that they're given what the person chose, and that what they work out is all that's saved.

Asking for one day:
- Nobody at a desk is refused for a draft, unless its day is over, and their choice is saved.
- A late request for iftar gets the first free place at their desk that hasn't left. A late offer gets the first such place that isn't ahead of anyone's wave.
- Either gets End of shift if that place is too late for their shift. Either is refused if they aren't on duty, or their shift has ended.

A planner's move, swap, removal or new limit:
- A move, a swap or a removal keeps the limit, adds nobody, and leaves everyone else in their wave. A new limit leaves the breaks alone.
- A move, a swap or a limit is refused for lack of room exactly when it would overfill a wave.

Fitting a published sheet to a new shift, sunset, break length or clock:
- Each limit stays, and so does each break that still suits its owner's shift.
- A change of shift leaves alone a wave that has left. A correction of the sunset or the clock makes every wave due again, so it can take off someone who has already had their break.
- Everyone whose break changes is on the list for the planner to confirm.
- Whether they come off, go to End of shift or are placed afresh, and where, is only tested. It's also only tested that the planner is shown this correctly, and that nobody new is added.

## What's checked on every save
No wave is over its desk's limit, whatever a planner does. It's proved that waves don't overlap, so at no minute does the sheet have more of a desk's breaks under way than that. Nobody has two breaks on one day.

That's about the sheet as it stands, and not about who has really left. The app can't know who has when a planner moves or removes someone whose break is under way. So that's the planner's call, and it can leave a desk short.

Nothing compares a limit with how many people are at work. If two may leave and only two are on duty, both can be given the same wave.

A new release also checks that the saved rows agree with one another, as NOTES.md lists, and doesn't start if they don't.

## What's only tested
Everything else, including all that the page shows, the planner's view of a sheet and of the minutes, races, lost replies and restarts, and a month for 1,000 people whose shifts then all change. src/model.tests runs generated requests, withdrawn runs, shifts, corrections, changes, moves of desk and pauses on both the server and a plain model, and compares what's refused, the time or advice that a refusal gives, what a planner is asked to confirm, every sheet, who is listed apart on it, and everyone's minutes.

src/forms.tests leaves the hotel's forms open while the days change and midnight passes. In Chromium, src/long_names.tests tries the longest names on narrow screens, and test/drawn_order.mjs checks the order in which times and dates are drawn beside names that read from right to left.

The rest of privacy is tested too. The compiler lets only a few listed functions look inside a shift, a request or a rota, but any of the server's code can see who has one. So tests compare what a colleague is sent with and without someone's shift, request, withdrawn run or break. Your own published time, or a refused late offer, can still hint at how many at your desk asked, and a printed sheet shows everyone's name and time, including End of shift.

## Where to read
- src/rota.stet shares out the breaks, share/evening.stet turns waves into times, and share/hours.stet says who is on duty.
- src/fitting.stet fits a published sheet to its shifts again, and says who that affects.
- src/state.stet has what's saved and its rules, and src/access.stet says who sees what.
- src/fairness.stet defines a fair sheet, src/soundness.stet says how the saved rows agree, src/under_way.stet says what can't happen to an evening that has begun, and src/privacy.stet proves that a request and a shift stay secret.
- The other files in src/ export what the screens in site/src/ call.

The page uses Stet's look, data tables, dialogs, menus, toasts and icons, and combobox's MultiSelect for choosing people. It leaves out extra/sortable, since waves are usually full, so a planner's change is mostly a swap, which a drop can't say. The waves and the calendar are cards and not data tables, so that they wrap on a phone and on paper. A desk is chosen with a plain select, since a hotel has few. The roster leaves out data_table's grid, since a planner sets a run of days in one step and not a cell at a time.

## Putting it online
Stet's pages are experimental.

A release that has shifts opens older data, but an older release can't open what it then saves. So take a backup before that upgrade.

For a hosting service, run `stet release --verify --target x86_64-linux-gnu` and then `stet deploy docker`, which adds a Dockerfile and out/backup. Ship everything in out/, and give it these settings. `stet doc DEPLOY BACKUPS` has the rest.
- HOST=0.0.0.0 serves other machines, and PORT is 8080 by default. HOSTS lists the names that people call it by, separated by commas, such as notes.example.com or a router's nas.lan or nas.fritz.box. The server refuses any other, apart from an address or a local name such as localhost.
- STET_BEHIND_PROXY=https says that a proxy in front of it handles TLS. With no proxy, as on a local network, set it to `none`. Passwords and cookies then travel unencrypted.
- DATA is the folder that it saves in, which has to be on a disk that lasts. After the first start, set DATA_THERE=1, so that it won't start empty if that disk is missing. Back it up with `out/backup --from FOLDER --to NEW_FOLDER`, and never with cp.
- ADMIN_EMAIL and ADMIN_PASSWORD add an admin. Use an address that's yours, since its mail can reset the password. If no admin can sign in, a new address adds another. Admins make planners, and can demote or disable each other.
- SMTP is the mail relay's HOST:PORT, and SMTP_LOGIN is user:password@HOST if it needs a login. MAIL_FROM is the sender's address, and SITE_URL is where a mail's links lead.
