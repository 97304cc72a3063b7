# Breaks at Sunset

During Ramadan, everyone who is fasting at a Gulf hotel wants a break at sunset for iftar, but each desk has to stay covered. This web app shares out those breaks. Staff ask for a break at iftar, or offer to go later. The app sends each desk's people out in turn, and puts first those who have waited most on earlier days. A planner publishes the day's sheet, and everyone sees their own time.

## Try it
Start the server from a fresh checkout. It needs Node 22.15 or later.

    ADMIN_EMAIL=you@example.com ADMIN_PASSWORD=a-long-password stet run --watch

Open http://127.0.0.1:8081 and sign in with that address and password. You're now an admin, and so a planner too.

1. Under **Desks**, press **Add a desk**. Name it Spa, and let 1 leave together.
2. Under **People**, press **Add someone** for each of Ann, Bo and Cy. Choose Spa as their desk, and leave their email blank, so that you ask for their breaks yourself.
3. Under **Sheets**, press **Add sunsets**. The form offers today as the first day. Change that to the day after, so that it doesn't matter whether today's sun has set. Leave the break at 20 minutes, type `18:20` and `18:21` on two lines, and press **Add**.
4. Open the first of the two days, and press **Requests**. In the menu beside Ann, choose **Iftar on all open days**. Do the same for Bo and then for Cy, and press **Done**.
5. Press **Publish sheet**, and then **Publish**.

Nobody has waited yet, so they go in the order that they asked.

| Leaves at | Who | Waits |
|-|-|-|
| 18:20 | Ann | 0 minutes |
| 18:40 | Bo | 20 minutes |
| 19:00 | Cy | 40 minutes |

Now press the arrow that leads to the next day. Its draft starts from that day's own sunset. Cy goes first, because he waited longest on the first day, and Ann goes last, because she didn't wait at all.

| Leaves at | Who | The sheet says |
|-|-|-|
| 18:21 | Cy | Has waited 40 min |
| 18:41 | Bo | Has waited 20 min |
| 19:01 | Ann | Has waited 0 min |

In a real hotel, you would paste the whole month's sunsets, and choose the hotel's clock on the same screen. Staff whom you add with an email address sign in and ask for themselves. While you're trying the app, their invitations are printed in the terminal.

## The words that it uses
A *wave* is the people who leave a desk together, and a desk's *limit* is how many that may be. A day's *sheet* has every desk's waves. It's a *draft* until it's published, and a request after that is *late*.

The *roster* says who is at work, and a *rota* says when they take their breaks. A planner enters shifts under **Roster**, which is optional, since someone who has no entry is at work all evening. A rota is the code's name for one desk's part of one day's sheet, which is its limit and its breaks. The app works that out.

Only those who are at work at sunset are *on duty*, and get a break. Someone whose shift ends before their turn gets *End of shift* in place of a wave. NOTES.md has the rules in full.

## Known limits
- A wave can take everyone who is on duty. If two may leave and only two are at work, both go at sunset, with no warning.
- A pasted 05:22 is saved as 17:22, so check that you've copied the timetable's Maghrib column and not its Fajr.
- A trial sheet counts for 60 days, like any other, and can't be taken back once its sunset has come.
- Someone who is removed keeps their published breaks until you take them off each sheet, and nobody can be renamed.
- Changing today's shift or sunset afterwards can change the minutes that someone has already waited. The list that you confirm doesn't mention minutes.
- Searching the roster drops the ticks of those whom the search hides, and searching People misses "Staff" and "No account".
- "None of those days has a sunset" also appears when no weekday matched.
- The app can't know who has really left. So moving or removing someone whose break is under way is your call, and can leave a desk short.
- Staff see their new time after a correction, but aren't told that it changed, and "The planner moved this from" can then give a time that they never had.
- Someone who has lost their desk doesn't see their published time.
- On a long printed sheet, a page can have names without their time, desk or date.

## What's proved, and what's only tested
This command runs the proofs and the tests. The tests also need Python 3 and Chromium.

    stet prove --thorough && stet test --thorough --scripts

A proof covers every input, but it takes Stet's store and sign-in on trust, and says nothing of a call that panics, which saves nothing. The proofs know people and desks by their ids, so it's only tested that the right name is shown. Working out the hotel's date and minute is only tested too. Most proofs say what can't happen. Unless this section says otherwise, it's only tested that a good change is accepted, and what a refusal says.

### Enough people stay
It's checked on every save that no wave is over its desk's limit, and that nobody has two breaks on one day. It's proved that waves don't overlap, so the sheet never has more of a desk's people away than its limit. It's also proved that no single change alters both a desk's published breaks and their limit, or leaves someone with a break still to take at one desk while they work at another.

### A sheet is fair when it's published
It's proved that the sheet has everyone at a desk who asked and is on duty, and nobody else. Those who asked for iftar go before those who offered to go later. Within each group, the most minutes go first, then the fewest breaks at sunset, and then the earliest request. Someone's minutes are their published waits in the 60 days before, at any desk, each counted from its own day's sunset. Each wave is filled in turn, beginning with the first that hasn't left, and someone gets End of shift exactly when their place would be too late.

It's only tested that this is the draft that the planner saw, and that its limits are the ones that were last chosen.

### A published break can be relied on
These are proved of every change that the server can save, including any that's added later.
- A published break changes only through a planner, and making a request moves nobody. Staff can only add a break of their own, and only until 60 minutes after sunset.
- Only you or a planner can change your request. Only a planner changes the desks, who works at them, the shifts, the days or the clock.
- A wave that's still to come has only people who are on duty, and begins within their shifts. End of shift is when the shift really ends.
- After a correction of today's sunset or the clock, no wave has a time that has gone, or leaves before the breaks that had begun are over. A sheet that has reached its sunset stays published, with the same break length.
- A day that's over keeps its sunset, break length, shifts, requests and breaks, unless the machine's own clock is set back. No person's name is replaced or removed, though a desk's can change.
- The saved rows agree with one another, as NOTES.md lists. A new release checks that too, and doesn't start if they don't.

### Each change does its own job
These are proved of the function that works out the change. Except for the last two, it's only tested that it's given what the person chose, and that what it works out is all that's saved.
- Nobody at a desk is refused a request for a draft, unless its day is over. A late request that's accepted gets the first free place that hasn't left, and a late offer goes ahead of nobody. Either gets End of shift if that place is too late.
- A move, a swap or a removal leaves everyone else in their wave. A move, a swap or a new limit is refused for lack of room exactly when it would overfill a wave.
- After a new shift or a correction, each break that still suits its owner's shift stays, and everyone whose break changes is on the list to confirm. What happens to them, and that nobody new is added, is only tested.
- "No break for a run of days" withdraws your requests in the run, apart from those with a published break, whose days it names. It changes nothing else, and is refused only if you have no desk, the dates are out of order or a day is over. Its count is only tested.
- Adding someone changes nobody else's name, desk, shifts, requests or breaks. It's only tested that roles stay too.

### People are sent their own times, and no more
It's proved that each day sent to your own screen has its own sunset, and your shift, choice and break. A colleague's request or shift makes no difference to that, or to the answer when you ask or withdraw. It's also proved that the planner's sheet has everyone at a desk who asked, with a break or listed apart, and that Requests has each person's saved choice. Which days are listed, and which list someone is in, are only tested.

The rest of privacy is only tested, by comparing what a colleague is sent with and without someone's shift, request or break. Your own published time, or a refused late offer, can still hint at who else asked. A printed sheet shows who asked, and when the shifts of those at End of shift end.

### The rest is only tested
That includes all that the page shows, and races, lost replies and restarts. src/model.tests runs generated actions on both the server and a plain model, and compares their refusals, sheets and minutes. src/readme.tests follows the example above. Two checks in Chromium try long names on phones, and times beside names that read from right to left. test/large_hotel.py publishes a month for 1,000 people, and then changes all their shifts.

## Where to read
- src/rota.stet shares out one desk's breaks, share/evening.stet turns waves into times, and share/hours.stet says who is on duty.
- src/sheets.stet shows and publishes a sheet. It gets the waves from src/drafts.stet, who asked from src/candidates.stet, and the planner's view from src/sheet_view.stet.
- src/corrections.stet corrects an evening or the clock, src/fitting.stet fits a published sheet to its shifts again, and src/confirming.stet has the planner confirm what that does. src/due_elsewhere.stet refuses a change that would leave someone due at another desk.
- src/state.stet has what's saved, src/rules.stet has the rules that run after every change, and src/access.stet says who sees what.
- src/fairness.stet, src/soundness.stet and src/under_way.stet define a fair sheet, rows that agree and a safe correction. src/privacy.stet proves that a request and a shift stay secret.
- Most other files in src/ export what the screens in site/src/ call. src/helpers.tests has what the tests share.

The page uses Stet's look, data tables, dialogs, menus, toasts and icons, and combobox's MultiSelect for choosing people. It leaves out extra/sortable, since waves are usually full, so a planner's change is mostly a swap, which a drop can't say. The waves and the calendar are cards and not data tables, so that they wrap on a phone and on paper. A desk is chosen with a plain select, since a hotel has few. The roster leaves out data_table's grid, since a planner sets a run of days in one step and not a cell at a time.

## Putting it online
Stet's pages are experimental.

A release that has shifts opens older data, but an older release can't open what it then saves. So take a backup before that upgrade.

For a hosting service, run `stet release --verify --target x86_64-linux-gnu` and then `stet deploy docker`, which adds a Dockerfile and out/backup. Ship everything in out/, and give it these settings. `stet doc DEPLOY BACKUPS` has the rest.
- HOST=0.0.0.0 serves other machines, and PORT is 8080 by default. HOSTS lists the names that people call it by, separated by commas, such as notes.example.com or a router's nas.lan or nas.fritz.box. The server refuses any other, apart from an address or a local name such as localhost.
- STET_BEHIND_PROXY=https says that a proxy in front of it handles TLS. With no proxy, as on a local network, set it to `none`. Passwords and cookies then travel unencrypted.
- DATA is the folder that it saves in, which has to be on a disk that lasts. After the first start, set DATA_THERE=1, so that it won't start empty if that disk is missing. Back it up with `out/backup --from FOLDER --to NEW_FOLDER`, and never with cp.
- ADMIN_EMAIL and ADMIN_PASSWORD add an admin. Use an address that's yours, since its mail can reset the password. If no admin can sign in, a new address adds another. Admins make planners, and can demote or disable each other.
- SMTP is the mail relay's HOST:PORT, and SMTP_LOGIN is user:password@HOST if it needs a login. MAIL_FROM is the sender's address, and SITE_URL is where a mail's links lead.
