# Reviews

## 8 January 2027, at 66119f6
Three bugs, all outside the proved code. I found no wrong wave, turn or count of minutes, and no leak between staff.

### What I tried
- **On the built server:** a visitor, someone with no desk and staff calling a planner's exports, a run repeated after `kill -9`, 60 late requests from 30 callers at once, and data saved by the release before shifts. Also odd timetables, names, dates and wave numbers. All were handled rightly.
- **At size:** a month for 3,000 people, and for one desk of 1,000. No call took over 2 seconds, even changing everyone's shifts, and Chromium opened the sheet in about a second.
- **In scenes:** runs over published days and across midnight, two planners editing one evening, a reload with a form open, phones in other languages and another zone, and the gaps that README.md and NOTES.md name.

In the examples it's 13:00 on Monday 1 March, and one person may leave the spa at a time. A break lasts 20 minutes, and sunset is 18:20, 18:21 and 18:22 on 1 to 3 March.

### Bugs, worst first
**1. Adding someone with an address that's already invited replaces the first person, with no warning.**
- **Input:** Cy works at the spa, and has asked for every day. A planner adds Ann there with spa@example.com, and asks for iftar for her on all open days. She doesn't open her invitation. 1 March is published with Cy 18:20 and Ann 18:40. The next day, 2 March is published with Ann 18:21 and Cy 18:41. Under People, the planner then uses "Add someone" for Bo, at the spa, with the same address. A shared mailbox or a slip would do that.
- **Right answer:** a refusal or a question, as an address whose invitation has been accepted gets a refusal. Ann keeps her breaks and her minutes, and by rule 9 the sheet for 1 March doesn't change.
- **What it did:** the form closed as usual. Ann is gone from People and from both sheets. 1 March, which is over, reads Cy 18:20 and Bo 18:40. Bo has her 18:21 on 2 March, and her 20 minutes.

**2. The planner is told that nobody asked, when someone on duty asked and has no break.**
- **Input:** Ann is alone at the spa, has asked for iftar, and is marked off on 1 March. The sheet is published, and the planner then clears her entry.
- **Right answer:** she isn't added, as NOTES.md says, but she keeps her request. So the planner's screens shouldn't deny that she made it. If she has no account, nobody else can get her a place.
- **What it did:** the sheet doesn't name her anywhere, and says "Nobody here has asked for a break." Under Requests, "No break" is shown as her choice. Yet taking the sheet back gives her 18:20. The same sentence appears when four people with published breaks are marked off by mistake, and their entries are then cleared.

**3. The roster says that days have no sunset when they have one.**
- **Input:** in "Set shifts", mark Bo off from 1 to 3 March, with Mon, Tue and Wed unticked.
- **Right answer:** nothing changes, because none of those dates is on a chosen weekday.
- **What it did:** nothing changed, but it said "None of those days has a sunset". That sends the planner to look for the wrong mistake.

### For the owner to decide
I saw each of these. They follow the rules as written, but could hurt someone.
1. **Should a sheet warn when a wave leaves a desk empty?** Two may leave the kitchen, and two of its four people are off. The other two both get 18:20, with no warning. The roster knows who is at work, but the limit takes no account of it.
2. **Should a run give up a published break?** This is the open question in NOTES.md. With 1 and 2 March published, Ann's run for those days withdraws nothing. She holds the sunset wave on 2 March while Bo waits, and is credited 20 minutes for 1 March. If 2 March is taken back, its draft gives her 18:21 again. Only she is told, so it's up to her to find a planner.
3. **Should an End of shift that has passed be left alone, as a wave that has left is?** Cy went home at End of shift, 19:00, with 40 minutes. At 21:00 the planner gives him 14:00 to 23:00 from the form's first day, which is today. He's placed at 21:00, and has 160 minutes. Marking him off instead leaves him with none. The planner confirms either, but the list doesn't mention minutes.
4. **Should a later sunset erase a break that was taken?** Bo works until 19:05, and had 18:40. At 19:10, sunset is corrected to 19:15. He comes off the sheet, once that's confirmed, and loses his 20 minutes.
5. **Should a swap warn when a break is under way?** At 18:25, with Ann away, the planner swaps her with Bo. The sheet then has him out until 18:40, so both may be away. NOTES.md leaves this to the planner.
6. **Should someone who loses their desk still see their published time?** Ann keeps 18:20 on the sheet, but her screen says only "You aren't at a desk yet".
7. **Should each printed page carry its times?** For a desk of 300 that 30 may leave, the waves run over several pages, and some pages have names with no time, desk or date.

## 8 January 2027, second review, at 2468361
Four more bugs, all in the page. I found no wrong wave or count of minutes. The code hasn't changed since the review above, so its bugs and questions still stand.

### What I tried
- **Accounts:** invitations that had expired or been withdrawn, or whose owner was disabled or tried to join instead. Also a planner acting on an invited admin, being demoted or disabled with a sheet open, and Back after signing out. All were handled rightly.
- **Forms and tables:** Back with a dialog open, slow calls and lost replies to a planner's changes, going offline, a colleague's save or midnight while a form is open, pasted timetables, searching and ticking.
- **In Chromium:** Arabic and long names, phone widths, and printing from dark mode, which comes out dark on white as it should.
- **On the built server:** 500 invited staff each fetching their own days once a second while sheets were published. None was refused, and all 15,000 of their times matched the planner's sheets. A sheet of 8,000 Arabic names was published too. The server wouldn't start on data that was cut short, altered or partly missing, and waited for data that was in use.
- **Not tried:** a real mail relay, and README.md's steps for a release and a backup.

The examples use the same hotel as above.

### Bugs, worst first
**1. An open form's dates change by themselves, so it saves to other days than the planner meant.**
- **Input:** a planner opens "Add sunsets", which offers 4 March, and pastes 6:23 and 6:24. The form says "2 days, ending on Fri 5 Mar at 18:24." Meanwhile a second planner adds those same two days. The first then presses Add.
- **Right answer:** "2027-03-04 already has a sunset", or at least no days other than those that the form says it will add.
- **What it did:** First day changed to 6 March with no notice, while the form still said "ending on Fri 5 Mar". Add then saved 6 and 7 March with the sunsets of 4 and 5 March. With a month's timetable that would be a second month of wrong days, each to be removed by hand. The break length also changed from 20 to 30 when the colleague had used 30. A date that the planner had typed stayed as it was.
- **Midnight does the same, with one planner.** At 23:59 on 1 March, open "Set shifts" for Bo, which offers 1 to 1 March, and choose Off. Save two minutes later. It should be refused, as that day is over, but Bo is marked off on 2 March. Likewise, Ann's "No break for a run of days", opened for 1 March, withdrew her request for 2 March.

**2. A shift is shown backwards beside a name in Arabic.**
- **Input:** Ann and فاطمة have both asked for iftar, and both work 06:00–14:00 on 1 March. The planner opens that sheet, and reads "Asked, but not on duty at sunset".
- **Right answer:** both shifts read 06:00–14:00, as they do on the roster.
- **What it did:** Ann's reads 06:00–14:00, and the one next to it reads 14:00–06:00. That's an allowed shift too, and it covers sunset, so the sheet seems to have left out someone who is at work. The page's text is in the right order, so this only shows in a picture.

**3. On a phone, one long name hides the whole desk's roster.**
- **Input:** add "Mohammed Abdul Rahman bin Khalid Al Hashimi" to the spa, give Ann a shift, and open Roster on a screen that's 390 pixels wide. That name has 43 of the 100 characters allowed.
- **Right answer:** the planner can read the shifts, if need be by scrolling.
- **What it did:** the names fill the screen and stay in place while the days scroll behind them. No date or shift can be read, for anyone at that desk. With "Mohammed Abdul Rahman Al Hashimi", only part of one shift shows at a time.

**4. Searching People for a word that it shows finds nobody.**
- **Input:** Ann was added without an email, so her row reads "Staff" and "No account". Search for either.
- **Right answer:** her row, as "Planner" and "Active" find theirs. That's how a planner would list those whose breaks they have to ask for.
- **What it did:** "No results". She's found by "member" and "absent", which are nowhere on the screen.

### For the owner to decide
I saw each of these. No rule forbids them, but they could hurt someone.
1. **Should a planner be able to correct a name?** No screen offers it. Two people called Mohammed Ali, with no accounts and at one desk, look the same under People, and the printed sheet has that name at both 18:20 and 18:40. Removing one and adding them again would lose their minutes.
2. **Should removing someone warn of their published breaks?** With 2 March published, "Remove cy?" says nothing of them. Cy leaves People and still holds that day's sunset wave, while Bo and Ann wait. NOTES.md has the planner take him off, but nothing reminds them.
3. **Should a rehearsal count toward Ramadan?** A sheet published on 1 March put Cy first and Ann last on 31 March, with no sheet in between. So a trial in the 60 days before Ramadan decides its first turns, and once that day is over it can't be removed.
4. **Should staff be told when a correction changes their time?** When sunset is corrected to 18:05, Ann's 18:20 becomes 18:05, and is still marked just "Published". If she had been moved from 18:20, and sunset is corrected to 18:25, she reads "The planner moved this from 18:25", a time that she never had.
5. **Should a pasted dawn time be questioned?** A timetable's Fajr column, 05:22 and 05:21, is saved as sunsets of 17:22 and 17:21, the day after one of 18:22. That would send people to iftar an hour early. The form shows the last time, but gives no warning.
6. **Should the roster keep its ticks through a search?** Search for Ann and tick her, then search for Bo and tick him. "Set shifts" lists only Bo, and marks only him off, so Ann would still get a place.
