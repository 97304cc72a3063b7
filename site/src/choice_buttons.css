.choices { flex: none }
.choices button { padding-inline: .55rem }
.choice-iftar[aria-pressed=true] { background: var(--primary); color: var(--primary-foreground) }
.choice-later[aria-pressed=true] { background: var(--sun); color: #3a2400 }
