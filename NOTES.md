# Notes

## Open questions
The brief is silent on these. Each says what the app does until the owner decides otherwise.

- **Do minutes count when someone offered to go later?** Yes, so a kindness is repaid on a later day.
- **Who goes first when two people have waited equally?** Whoever has had fewer breaks at sunset, and then whoever asked first for that day.
- **Does a late request need the planner's approval?** No. It gets a free place at once.
- **When does the count start again?** A day counts the 60 days before it, so all of this Ramadan counts and none of the last.
- **Is waiting what the sheet says, or what happened?** What the published sheet says. Nobody clocks out, so a planner who wants it exact has to correct the sheet that evening.

## Rules that always hold

### Who may see and do what
- **A visitor** can only sign in, join or reset a password.
- **Someone who has joined, but has no desk,** sees nothing of the hotel until a planner gives them one.
- **Staff** see each day's sunset, and their own requests, breaks and minutes. They ask for themselves alone. They never see a colleague's request or break, since that would tell them who is fasting.
- **A planner** sees every request and break. They keep the desks, the people and the days, enter a request for anyone, publish a sheet and change it. A planner who has a desk asks for breaks as anyone does.
- **An admin** is a planner who also gives out roles.

### The sheet
1. No wave takes more people from a desk than that desk allows on that day.
2. Waves follow one another from sunset and never overlap. Waiting is always counted from that day's own sunset.
3. At each desk, those who asked for iftar go before those who offered to go later. Within each group, whoever has waited the most minutes on earlier days goes first.
4. Everyone at a desk who asked gets a break when the sheet is published, and nobody has two on one day.
5. A published break changes only through a planner.
6. A late request never displaces anyone, even if a planner enters it.
7. Nobody but you or a planner can make, change or withdraw your request.
8. Only a planner changes the desks, who works at them, the days or the hotel's clock.
9. A day that's over never changes.

## Other rules
- Nobody moves to another desk while they have a published break still to take at their old one.
