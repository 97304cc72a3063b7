# Reviews

## 8 January 2027, at 66119f6
Three bugs, all outside the proved code. I found no wrong wave, turn or count of minutes, and no leak between staff.

### What I tried
- **On the built server:** a visitor, someone with no desk and staff calling a planner's exports, a run repeated after `kill -9`, 60 late requests from 30 callers at once, and data saved by the release before shifts. Also odd timetables, names, dates and wave numbers. All were handled rightly.
- **At size:** a month for 3,000 people, and for one desk of 1,000. No call took over 2 seconds, even changing everyone's shifts, and Chromium opened the sheet in about a second.
- **In scenes:** runs over published days and across midnight, two planners editing one evening, a reload with a form open, phones in other languages and another zone, and the gaps that README.md and NOTES.md name.

In the examples it's 13:00 on Monday 1 March, and one person may leave the spa at a time. A break lasts 20 minutes, and sunset is 18:20, 18:21 and 18:22 on 1 to 3 March.

### Bugs, worst first
**1. Adding someone with an address that's already invited replaces the first person, with no warning.**
- **Input:** Cy works at the spa, and has asked for every day. A planner adds Ann there with spa@example.com, and asks for iftar for her on all open days. She doesn't open her invitation. 1 March is published with Cy 18:20 and Ann 18:40. The next day, 2 March is published with Ann 18:21 and Cy 18:41. Under People, the planner then uses "Add someone" for Bo, at the spa, with the same address. A shared mailbox or a slip would do that.
- **Right answer:** a refusal or a question, as an address whose invitation has been accepted gets a refusal. Ann keeps her breaks and her minutes, and by rule 9 the sheet for 1 March doesn't change.
- **What it did:** the form closed as usual. Ann is gone from People and from both sheets. 1 March, which is over, reads Cy 18:20 and Bo 18:40. Bo has her 18:21 on 2 March, and her 20 minutes.

**2. The planner is told that nobody asked, when someone on duty asked and has no break.**
- **Input:** Ann is alone at the spa, has asked for iftar, and is marked off on 1 March. The sheet is published, and the planner then clears her entry.
- **Right answer:** she isn't added, as NOTES.md says, but she keeps her request. So the planner's screens shouldn't deny that she made it. If she has no account, nobody else can get her a place.
- **What it did:** the sheet doesn't name her anywhere, and says "Nobody here has asked for a break." Under Requests, "No break" is shown as her choice. Yet taking the sheet back gives her 18:20. The same sentence appears when four people with published breaks are marked off by mistake, and their entries are then cleared.

**3. The roster says that days have no sunset when they have one.**
- **Input:** in "Set shifts", mark Bo off from 1 to 3 March, with Mon, Tue and Wed unticked.
- **Right answer:** nothing changes, because none of those dates is on a chosen weekday.
- **What it did:** nothing changed, but it said "None of those days has a sunset". That sends the planner to look for the wrong mistake.

### For the owner to decide
I saw each of these. They follow the rules as written, but could hurt someone.
1. **Should a sheet warn when a wave leaves a desk empty?** Two may leave the kitchen, and two of its four people are off. The other two both get 18:20, with no warning. The roster knows who is at work, but the limit takes no account of it.
2. **Should a run give up a published break?** This is the open question in NOTES.md. With 1 and 2 March published, Ann's run for those days withdraws nothing. She holds the sunset wave on 2 March while Bo waits, and is credited 20 minutes for 1 March. If 2 March is taken back, its draft gives her 18:21 again. Only she is told, so it's up to her to find a planner.
3. **Should an End of shift that has passed be left alone, as a wave that has left is?** Cy went home at End of shift, 19:00, with 40 minutes. At 21:00 the planner gives him 14:00 to 23:00 from the form's first day, which is today. He's placed at 21:00, and has 160 minutes. Marking him off instead leaves him with none. The planner confirms either, but the list doesn't mention minutes.
4. **Should a later sunset erase a break that was taken?** Bo works until 19:05, and had 18:40. At 19:10, sunset is corrected to 19:15. He comes off the sheet, once that's confirmed, and loses his 20 minutes.
5. **Should a swap warn when a break is under way?** At 18:25, with Ann away, the planner swaps her with Bo. The sheet then has him out until 18:40, so both may be away. NOTES.md leaves this to the planner.
6. **Should someone who loses their desk still see their published time?** Ann keeps 18:20 on the sheet, but her screen says only "You aren't at a desk yet".
7. **Should each printed page carry its times?** For a desk of 300 that 30 may leave, the waves run over several pages, and some pages have names with no time, desk or date.
