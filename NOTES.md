# Notes

## Open questions
- Should a form that edits something saved, which is a desk, a day's sunset and break length or its limit, also hold still when a colleague changes that same thing? Rule 17 is taken to be about suggestions, and these forms show what's saved. So for now the colleague's change appears in the form. If its user had begun, their first Save is stopped to point that out. Holding still would undo the colleague's change, or have to refuse the save.

## Rules that always hold

### Who may see and do what
- **A visitor** can only sign in, join or reset a password.
- **Someone who has joined, but has no desk,** sees nothing of the hotel until a planner gives them one.
- **Staff** see each day's sunset, and their own shifts, requests, breaks and minutes. They ask for themselves alone. They never see a colleague's shift. Nor do they see a colleague's request or break, since that would tell them who is fasting.
- **A planner** sees every shift, request and break. They keep the desks, the people, the days and the roster, enter a request for anyone, publish a sheet and change it. A planner who has a desk asks for breaks as anyone does, but late requests never close for them.
- **An admin** is a planner who also gives out roles.

### The sheet
1. No wave takes more people from a desk than that desk allows on that day.
2. Waves follow one another from sunset and never overlap. Waiting is always counted from that day's own sunset.
3. At each desk, those who asked for iftar go before those who offered to go later. Within each group, whoever has waited the most minutes on earlier days goes first.
4. Everyone at a desk who asked and is on duty gets one wave or End of shift when the sheet is published, and nobody has two breaks on one day.
5. A published break changes only through a planner.
6. A late request never displaces anyone, even if a planner enters it.
7. Nobody but you or a planner can make, change or withdraw your request.
8. Only a planner changes the desks, who works at them, their shifts, the days or the hotel's clock.
9. A day that's over, by the hotel's clock, never changes.
10. Nobody has a break still to take at one desk while they work at another.
11. No correction of the sunset or the clock sends anyone out while a break that had already begun is still running, or gives anyone a time that has gone.
12. Once a published sheet has reached its sunset, it stays published with its length unchanged, whatever is then done to the sunset or the clock.
13. Staff can make a late request or offer until 60 minutes after that day's sunset, that minute included. After that, only a planner can enter one, for anyone.
14. Nobody has a break still to come in a wave that begins outside their shift.
15. "No break for a run of days" never changes a colleague's request, even when a planner uses it, and colleagues aren't told of it. A run that's refused changes nothing.

### People and screens
16. Adding someone never changes anyone else's name, desk, role, requests, breaks or minutes. No person's name is ever replaced.
17. A form saves only to the days that it showed or that its user typed. What it suggests when it opens stays until its user changes it, and opening it again suggests afresh.
18. Everyone at a desk who asked for a day is named on the planner's published sheet for it, with a break or listed apart.
19. Times and dates are drawn in the same order beside any person's or desk's name, on every screen and in print.
20. On a phone, the roster shows each whole name, however long, and each day's date and whole shifts can be scrolled to beside the names.

### The saved rows
- Every break has a request, is on a published day and at a desk that exists, and ends by midnight.
- A desk exists while anyone works at it, and a day while it has a request or a roster entry.
- A request or a roster entry is private to the person that it's for, and a rota to the planners.

## Other rules
- To keep rule 10, a planner is refused a move of desk, or a move or swap of a break, until that break would be over or is taken off the sheet. A new sunset or clock makes every break due again, so it's refused while the sheet has a break at someone's old desk.
- A published day's new sunset is no earlier than the present minute, or than the end of any break that has begun, at any desk. That's the end that the sheet gave before the correction, and it binds later corrections too. A refusal gives the earliest time, or says that it's too late if that's after 19:59. A draft's sunset can be one that has gone.
- If today's sheet is published, choosing another clock is judged in the same way, and a refusal gives the earliest sunset on the new clock. Saving the same sunset or clock again isn't a correction.
- Someone who loses their desk, or is disabled, drops out of the drafts. Their published breaks stay until a planner takes them off.
- Anyone can join with a code that's mailed to them, or be invited. A planner can also add someone who has no account, and ask for them. Their minutes don't pass to an account that they get later.
- Adding someone at an address that's already invited is refused, naming who was, however the address is capitalised and even if the link has expired. If the name is exactly the same, they're sent a new link, which ends the old one, and the screen says so. Their desk and role stay, whatever the form had. Removing them frees the address.
- The hotel's clock is UTC+4 until a planner chooses UTC+3. A day is over at its midnight, and every break has to end by then. UTC+3 can't be chosen in the first hour of a day at UTC+4, since that would bring back the day before.
- A sunset is from 16:00 to 19:59, a break lasts 5 to 120 minutes, and up to 31 days can be added at once.
- Only published sheets count toward anyone's minutes. A draft warns if an earlier day is still to be published.
- A day counts the 60 days before it, so all of this Ramadan counts and none of the last.
- Waiting is what the published sheet says. Nobody clocks out, so a planner who wants it exact has to correct the sheet that evening.
- Of two who have waited equally, whoever has had fewer breaks at sunset goes first, and then whoever asked first for that day.
- An offer to go later still gets the sunset wave if that has room when the sheet is published. If it doesn't, its minutes count, so a kindness is repaid on a later day.
- A published sheet lists apart, at the desk that they now work at, everyone who asked, is on duty and has no break that day. The list isn't printed, and nobody on it is added automatically. Under Requests, a planner sees what each chose, and can give them a place as for a late request, or withdraw their request. Requests also shows the choice of someone who isn't on duty.
- A late request needs no approval, and gets its place at once.
- A late request's minutes count from sunset like any other's, whoever enters it. Once requests have closed, the screen of anyone who isn't on the sheet says to see a planner. A planner's own screen still lets them ask. The hour follows a corrected sunset, and a draft takes requests all day.
- A late request for iftar gets the first free place that hasn't left. A late offer gets the desk's last wave, or one after it. If that would end after midnight, the offer is refused, and the refusal says whether asking for iftar would get a place.
- A sheet that's published after sunset starts with the next wave that hasn't left.
- A planner can move someone into a wave that has left, to record what happened. Taking someone off the sheet withdraws their request, and moves nobody up. Moving or removing someone whose break is under way is the planner's call.
- Correcting a published day's sunset or break length keeps everyone in their wave, if their shift allows. So a break that was over can be due again, and its minutes count from the new sunset.
- A desk's usual limit applies to each draft that has none of its own, including a sheet that's taken back. Setting a day's limit to the usual one makes it follow the desk again.
- A published sheet keeps its limit, which can't be lowered below one of its waves. A desk that had nobody when it was published follows its usual limit until its first break.
- A desk can't be removed while anyone works at it, or if it has a published break.
- A printed sheet names people, for staff who have no account, though that shows who asked for a break. It leaves out their choices and minutes. It has End of shift with its time, and so shows when those people's shifts end.
- Someone's own time may show that a colleague is fasting. At a desk of two that one may leave, the second wave means that the other asked too.

### No break for a run of days
- Anyone who has a desk can withdraw their own requests and offers from a first day to a last, both included, in one step. That includes days when they aren't on duty, even on a published sheet. No reason is asked for, and the roster doesn't change.
- The screen says how many were withdrawn, which may be none. Dates without a sunset or a request are skipped.
- A published break stays, as does a published End of shift, and the rest of the run goes. One that stays isn't counted as withdrawn, and a notice names its day until it's dismissed.
- The run is refused if its last day is before its first, or if it has a day that's over, even one without a request. As with the roster, a past date that has no sunset is just skipped.
- Nothing is remembered of the run. Asking again, for a day or for all open days, makes a new request, which in a tie goes behind those already made.

### Shifts
- In one step, a planner gives any people a shift, marks them off or clears their entries, on chosen weekdays in a run of dates. Dates without a sunset are skipped, even past ones. A run with a day that's over is refused whole, even if that day isn't on a chosen weekday. Removing a day removes its entries.
- A shift lasts from 1 minute to 16 hours on the hotel's clock. It belongs to the day that it starts on, and may pass midnight.
- Someone is on duty if they have no entry, or if their shift starts at or before sunset and ends after it. Anyone else gets no place and no minutes, but can ask for a draft, and keeps their request. Their screen says why, and the planner's sheet lists apart those of them who asked, though not in print.
- A break may run past the end of a shift. If the wave that someone's turn would get begins at or after that end, they get End of shift, and the place goes to the next in turn.
- End of shift takes no place and has no length. Otherwise it's their break for the day, and its minutes run from sunset to the shift's end. Until then it's still to take, so rule 10 holds up a move of desk. It isn't given for a shift that ends after midnight, since every break ends by then.
- A late request or offer gets End of shift if its usual place is too late. It's refused, whoever enters it, if the person isn't on duty or their shift has ended.
- A move or swap is refused, naming the person, if the wave begins outside their shift, or if it's still to come and they aren't on duty. Someone at End of shift can be moved to a free place or taken off, but not swapped.
- When a shift, or a published day's sunset, length or clock changes, whoever is no longer on duty comes off the sheet and keeps their request. A break that would begin too late becomes End of shift, and nobody else changes wave. Someone who comes on duty isn't added, but is listed apart if they had asked, and can make a late request.
- A change of shift leaves alone a break in a wave that has left, which is once the minute that it leaves in is over. A later correction of the sunset or the clock makes that break due again, so it's then fitted like any other.
- Someone at End of shift is placed afresh only when their shift's end changes, which includes clearing their entry. They're placed as a late request with their choice would be, at the desk that they now work at, and several go in the usual order. If the new end has already gone, they get End of shift at that end, and so keep the minutes that they waited. If there's no place before midnight, or they have no desk, they come off.
- Before such a change is saved, the planner sees who would come off, go to End of shift or be placed afresh, and at what time. If that's no longer exactly what would happen when they confirm, nothing is saved.
