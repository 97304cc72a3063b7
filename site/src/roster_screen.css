/* The names stay in view while the days scroll, so they have to leave room for a day. */
.name { display: block; width: max-content; max-width: 33vw; white-space: normal; overflow-wrap: anywhere }
