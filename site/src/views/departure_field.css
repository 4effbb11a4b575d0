.dates { display: grid; grid-template-columns: 1fr 1fr; gap: 1rem; align-items: end }
.return { display: grid; margin: 0; line-height: 1.35 }
.return small { color: var(--muted-foreground) }
