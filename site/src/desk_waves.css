.desk { display: grid; gap: 1rem; align-items: start; border-top: 1px solid var(--border); break-inside: avoid }
.desk > * { margin: 0 }
@media (min-width: 60rem) {
  .desk { grid-template-columns: 11rem 1fr }
  .desk > header { display: grid; justify-items: start; gap: .5rem }
}
.waves { display: grid; grid-template-columns: repeat(auto-fill, minmax(12rem, 1fr)); gap: .6rem }
.waves, .wave ul { margin: 0; padding: 0; list-style: none }
.wave { overflow: hidden; border: 1px solid var(--border); border-radius: var(--radius); background: var(--card) }
.wave h3 {
  display: flex;
  align-items: baseline;
  justify-content: space-between;
  margin: 0;
  padding: .45rem .75rem;
  font: 600 1.05rem var(--font-sans);
  font-variant-numeric: tabular-nums;
}
.wave h3 small { color: inherit; font-weight: 500 }

/* The sky darkens with each wave. */
.sky-0 { background: var(--sun); color: #3a2400 }
.sky-1 { background: #f59a74; color: #3d1405 }
.sky-2 { background: #a8456c; color: white }
.sky-3 { background: #5b3585; color: white }
.sky-4 { background: #2b2559; color: white }
.shift-end { background: var(--muted) }

.apart h3 { margin: 0; color: var(--muted-foreground); font: 600 .85rem var(--font-sans) }
.apart ul { display: flex; flex-wrap: wrap; gap: .15rem 1.25rem; margin: .25rem 0 0; padding: 0; list-style: none; overflow-wrap: anywhere }
.off-duty small { color: var(--muted-foreground) }
.unplaced h3 { color: var(--warning) }

.place, .free { padding: .5rem .75rem }
.place { display: flex; align-items: center; justify-content: space-between; padding-inline-end: .25rem; overflow-wrap: anywhere }
.place + li { border-top: 1px solid var(--border) }
.place b { font-weight: 550 }
.reasons { display: flex; flex-wrap: wrap; align-items: center; gap: .15rem .4rem }
.reasons small, .free { color: var(--muted-foreground); font-size: .8rem }

@media print {
  .waves { grid-template-columns: repeat(4, 1fr) }
  .wave h3 { border-bottom: 1px solid var(--border); background: none; color: black }
}
