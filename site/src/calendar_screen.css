.calendar {
  display: grid;
  grid-template-columns: repeat(auto-fill, minmax(9rem, 1fr));
  gap: .6rem;
  padding: 0;
  list-style: none;
}
@media (min-width: 60rem) {
  .calendar { grid-template-columns: repeat(7, 1fr) }
  .calendar li { grid-column: var(--weekday) }
}
.calendar a {
  display: grid;
  justify-items: start;
  gap: .2rem;
  padding: .75rem;
  border: 1px solid var(--border);
  border-radius: var(--radius);
  color: inherit;
  text-decoration: none;
}
.calendar a:hover { border-color: var(--ring) }
.calendar a.over { background: var(--muted); color: var(--muted-foreground) }
.calendar a[aria-current] { background: var(--dusk); color: white }
.calendar small { margin-bottom: .25rem; color: inherit; opacity: .85 }
.date { font-weight: 600 }
.sunset { display: flex; align-items: center; gap: .4rem; font-size: 1.35rem; font-variant-numeric: tabular-nums }
.sunset :global(svg) { color: var(--warning-mark) }
