# Breaks at Sunset

A Gulf hotel's Ramadan break sheet. Staff ask for a break at iftar, or offer to go later. The app arranges each desk's waves from sunset, with those who have waited most on earlier days first. A planner publishes the sheet, and everyone sees their own time. NOTES.md has the rules.

    ADMIN_EMAIL=you@example.com ADMIN_PASSWORD=a-long-password stet run --watch

Open http://127.0.0.1:8081 and sign in with those. Add the desks and the people, then paste the month's sunsets under Sheets, where you also choose the hotel's clock. Mail is printed in the terminal. This and the tests need Node 22.15 or later, and one script needs Python 3.

    stet prove --thorough && stet test --thorough --scripts

## What's proved
Of every change that the server can save, taking Stet's store on trust:
- A published break changes only through a planner. All that staff can do to a published sheet is add a break of their own.
- A change that makes a request moves nobody's break, even if a planner enters it.
- Only you or a planner can change your request.
- Only a planner changes the desks, who works at them, the days or the hotel's clock.

Of the functions that share out a desk's breaks:
- Everyone who is passed in gets a break, in the order that NOTES.md gives. No wave is over the limit, and nobody waits while an earlier wave that hasn't left has room. Finding who asked, and adding up their minutes, is only tested.
- A late request for iftar gets the earliest free place from the wave that it's given. That this is the next wave by the hotel's clock is only tested.
- A move, a swap or a removal leaves everyone else in their wave.
- An evening's waves don't overlap, and a wave's wait is the time since that evening's sunset. That each day is counted by its own evening is only tested.

## What's checked on every save
No wave is over its desk's limit, whatever a planner does. Nobody has two breaks on one day. A day that's over doesn't change.

## What's only tested
Everything else, including all that the page shows, races, lost replies and restarts, and a month for 1,000 people.

Privacy is tested too. The compiler lets only a few listed functions look inside a request or a rota, and tests compare what a colleague is sent with and without someone's request. Your own published time can still hint at how many at your desk asked, and a printed sheet shows everyone's name and time.

## Where to read
- src/rota.stet shares out the breaks, and share/evening.stet turns waves into times.
- src/state.stet has what's saved and its rules, and src/access.stet says who sees what.
- The other files in src/ export what the screens in site/src/ call.

The page uses Stet's look, data tables, dialogs, menus, toasts and icons. It leaves out extra/sortable, since waves are usually full, so a planner's change is mostly a swap, which a drop can't say. The waves and the calendar are cards and not data tables, so that they wrap on a phone and on paper. It leaves out combobox, since a hotel has few enough desks for a select.

## Putting it online
Stet's pages are experimental.

For a hosting service, run `stet release --verify --target x86_64-linux-gnu` and then `stet deploy docker`, which adds a Dockerfile and out/backup. Ship everything in out/, and give it these settings. `stet doc DEPLOY BACKUPS` has the rest.
- HOST=0.0.0.0 serves other machines, and PORT is 8080 by default. HOSTS lists the names that people call it by, separated by commas, such as notes.example.com or a router's nas.lan or nas.fritz.box. The server refuses any other, apart from an address or a local name such as localhost.
- STET_BEHIND_PROXY=https says that a proxy in front of it handles TLS. With no proxy, as on a local network, set it to `none`. Passwords and cookies then travel unencrypted.
- DATA is the folder that it saves in, which has to be on a disk that lasts. After the first start, set DATA_THERE=1, so that it won't start empty if that disk is missing. Back it up with `out/backup --from FOLDER --to NEW_FOLDER`, and never with cp.
- ADMIN_EMAIL and ADMIN_PASSWORD add an admin. Use an address that's yours, since its mail can reset the password. If no admin can sign in, a new address adds another. Admins make planners, and can demote or disable each other.
- SMTP is the mail relay's HOST:PORT, and SMTP_LOGIN is user:password@HOST if it needs a login. MAIL_FROM is the sender's address, and SITE_URL is where a mail's links lead.
