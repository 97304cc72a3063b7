.pair { display: grid; grid-template-columns: 1fr 1fr; gap: .75rem }
.pair > :global(.field-error) { grid-column: 1 / -1 }
