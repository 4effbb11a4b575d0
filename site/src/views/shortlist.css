.candidate { display: flex; align-items: center; gap: 0.75rem; min-width: 12rem }
.policy { display: grid; justify-items: start; white-space: normal }
.policy small, .paid { color: var(--muted-foreground); font-size: 0.75rem }
.outcome { display: inline-grid; gap: 3px; width: 6.25rem; text-align: end }
.meter { height: 5px; border-radius: 3px; overflow: hidden; background: var(--lost) }
.meter div { height: 100%; background: var(--paid); transition: width 0.25s }
.worst { color: var(--lost-text) }
