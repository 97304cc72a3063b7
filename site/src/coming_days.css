time { font-size: 1.05rem; font-weight: 600; font-variant-numeric: tabular-nums }
