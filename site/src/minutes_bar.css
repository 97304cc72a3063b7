.minutes { display: grid; grid-template-columns: minmax(4rem, 1fr) 4rem; align-items: center; text-align: end; font-variant-numeric: tabular-nums }
.track { overflow: hidden; border-radius: 1rem; background: var(--secondary) }
.bar { height: .5rem; border-radius: 1rem; background: linear-gradient(90deg, var(--sun), #c4557a) }
