time { font-size: 1.05rem; font-weight: 600; font-variant-numeric: tabular-nums }
li { flex-wrap: wrap; align-items: center; column-gap: .5rem }
li > div { flex: 1 1 5.5rem; min-width: 0 }
