# Notes

## Open questions
There are none.

## Rules that always hold

### Who may see and do what
- **A visitor** can only sign in, join or reset a password.
- **Someone who has joined, but has no desk,** sees nothing of the hotel until a planner gives them one.
- **Staff** see each day's sunset, and their own shifts, requests, breaks and minutes. They never see a colleague's shift. Nor do they see a colleague's request or break, since that would tell them who is fasting.
- **A planner** sees every shift, request and break, enters a request for anyone, publishes a sheet and changes it. One who has a desk asks for breaks as anyone does.
- **An admin** is a planner who also gives out roles.

### The sheet
1. No wave takes more people from a desk than that desk allows on that day.
2. Waves follow one another from sunset and never overlap. Waiting is always counted from that day's own sunset.
3. At each desk, those who asked for iftar go before those who offered to go later. Within each group, whoever has waited the most minutes on earlier days goes first.
4. Everyone at a desk who asked and is on duty gets one wave or End of shift when the sheet is published, and nobody has two breaks on one day. Whoever asked and has no break, then or later, is listed apart on the planner's sheet, at the desk that they now work at.
5. A published break changes only through a planner.
6. A late request or offer never displaces anyone, even if a planner enters it. Staff can make one until 60 minutes after that day's sunset, that minute included. After that only a planner can, for anyone, including themselves.
7. Nobody but you or a planner can make, change or withdraw your request. "No break for a run of days" changes only your own, even if you're a planner, and colleagues aren't told of it. A run that's refused changes nothing.
8. Only a planner changes the desks, who works at them, their shifts, the days or the hotel's clock.
9. A day that's over, by the hotel's clock, never changes.
10. Nobody is due at another desk: nobody has a break still to take at one desk while they work at another.
11. No correction of the sunset or the clock sends anyone out while a break that had already begun is still running, or gives anyone a time that has gone. Once a published sheet has reached its sunset, it stays published with its length unchanged, whatever is then corrected.
12. Nobody has a break still to come in a wave that begins outside their shift.

### People and screens
13. Adding someone never changes anyone else's name, desk, role, requests, breaks or minutes. No person's name is ever replaced.
14. A form saves only to the days that it showed or that its user typed. What it suggests when it opens stays until its user changes it, and opening it again suggests afresh. A form that edits a saved value suggests nothing: it shows a colleague's change, and stops the first Save of a user who had begun.
15. Times and dates are drawn in the same order beside any person's or desk's name, on every screen and in print.
16. On a phone, the roster shows each whole name, however long, and each day's date and whole shifts can be scrolled to beside the names.

### The saved rows
- Every break has a request, is on a published day and at a desk that exists, and ends by midnight.
- A desk exists while anyone works at it, and a day while it has a request or a roster entry.
- A request or a roster entry is private to the person that it's for, and a rota to the planners.

## Other rules

### People and desks
- Anyone can join with a code that's mailed to them, or be invited. The minutes of someone who was added without an account don't pass to an account that they get later.
- Adding someone at an address that's already invited is refused, naming who was, however the address is capitalised and even if the link has expired. If the name is exactly the same, they're sent a new link, which ends the old one, and the screen says so. Their desk and role stay, whatever the form had. Removing them frees the address.
- Someone who loses their desk, or is disabled, drops out of the drafts. Their published breaks stay until a planner takes them off.
- Rule 10 holds up a move of desk, or a move or swap of a break, until that break would be over or is taken off the sheet. End of shift is still to take until the shift ends.
- A desk can't be removed while anyone works at it, or if it has a published break.
- A desk's usual limit applies to each draft that has none of its own, including a sheet that's taken back. Setting a day's limit to the usual one makes it follow the desk again.
- A published sheet keeps its limit, which can't be lowered below one of its waves. A desk that had nobody when it was published follows its usual limit until its first break.

### Days and sheets
- The hotel's clock is UTC+4 until a planner chooses UTC+3. A day is over at its midnight. UTC+3 can't be chosen in the first hour of a day at UTC+4, since that would bring back the day before.
- A sunset is from 16:00 to 19:59, a break lasts 5 to 120 minutes, and up to 31 days can be added at once.
- A draft warns if an earlier day is still to be published.
- An offer to go later still gets the sunset wave if that has room when the sheet is published.
- Waiting is what the published sheet says, so a late request and an offer count from sunset too. Nobody clocks out, so a planner who wants it exact has to correct the sheet that evening.
- A planner can move someone into a wave that has left, to record what happened. Taking someone off the sheet withdraws their request, and moves nobody up.
- Those who are listed apart are in two lists, by whether they're on duty, and neither is printed. Nobody is added from them automatically, even on coming on duty. Under Requests, a planner sees what each chose, and can withdraw it, or give a place to one who is on duty, as for a late request.
- A printed sheet has names and times, including End of shift, for staff who have no account. It leaves out their choices and minutes.

### Late requests
- A late request or offer gets its place at once. An offer's is in the desk's last wave, or one after it.
- Whoever enters it, it's refused if the person isn't on duty, their shift has ended, or the break would end after midnight. An offer's refusal then says whether asking for iftar would get a place.
- The hour of rule 6 follows a corrected sunset. Once it's over, the screen of staff who aren't on the sheet says to see a planner.

### Corrections
- Correcting a published day's sunset or break length, or choosing another clock while today's sheet is published, keeps everyone in their wave if their shift allows. Minutes count from the new sunset. Saving the same sunset or clock again isn't a correction, and a draft's sunset can be one that has gone.
- A correction makes every break due again, even one that was over. So each is fitted to its shift again, and rule 10 refuses the correction while the sheet has a break at someone's old desk.
- By rule 11, the new sunset is no earlier than the present minute, or than the end of any break that has begun, at any desk. That's the end that the sheet gave before the correction, and it binds later corrections too. A refusal gives the earliest sunset, on the new clock if there is one, or says that it's too late if that's after 19:59.

### No break for a run of days
- A run includes its first day and its last, offers as well as requests, and days when its owner isn't on duty, even on a published sheet. Dates without a sunset are skipped, even past ones, but a day that's over refuses the run, even if it has no request.
- The screen says how many were withdrawn, which may be none. A published break or End of shift stays and isn't counted, and a notice names its day until it's dismissed.
- Asking again, for a day or for all open days, makes a new request, which in a tie goes behind those already made.

### Shifts
- In one step, a planner gives any people a shift, marks them off or clears their entries, on chosen weekdays in a run of dates. Dates without a sunset are skipped, even past ones. A run with a day that's over is refused whole, even if that day isn't on a chosen weekday. Removing a day removes its entries.
- A shift lasts from 1 minute to 16 hours on the hotel's clock. It belongs to the day that it starts on, and may pass midnight.
- Someone is on duty if they have no entry, or if their shift starts at or before sunset and ends after it. Anyone else gets no place and no minutes, but can ask for a draft, and keeps their request. Their screen says why.
- A break may run past the end of a shift. A wave is only too late if it begins at or after that end, and the place then goes to the next in turn.
- End of shift takes no place and has no length. Otherwise it's their break for the day, and its minutes run from sunset to the shift's end. It isn't given for a shift that ends after midnight, since every break ends by then.
- A move or swap is refused, naming the person, if the wave begins outside their shift, or if it's still to come and they aren't on duty. Someone at End of shift can be moved to a free place or taken off, but not swapped.
- After a change of shift or a correction, whoever is no longer on duty comes off the published sheet and keeps their request. A break that would begin too late becomes End of shift, and nobody else changes wave. A change of shift leaves alone a wave that has left, which is once the minute that it leaves in is over.
- Someone at End of shift is placed afresh only when their shift's end changes, which includes clearing their entry. They're placed as a late request with their choice would be, at the desk that they now work at, and several go in the usual order. If the new end has already gone, they get End of shift at that end, and so keep the minutes that they waited. If there's no place before midnight, or they have no desk, they come off.
- Before a change of shift or a correction is saved, the planner sees who would come off, go to End of shift or be placed afresh, and at what time. If that's no longer exactly what would happen when they confirm, nothing is saved.
