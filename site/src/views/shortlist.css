.candidate { display: flex; align-items: center; gap: 0.75rem; min-width: 12rem }
.policy { display: grid; justify-items: start; white-space: normal }
small { color: var(--muted-foreground); font-size: 0.75rem; font-weight: 400 }
.outcome { display: inline-grid; gap: 3px; min-width: 5.5rem; text-align: end }
.meter { height: 5px; border-radius: 3px; overflow: hidden; background: var(--lost) }
.meter div { height: 100%; background: var(--paid); transition: width 0.25s }
.worst { color: var(--lost-text) }

/* A mishap's name can be long, so its column's header wraps. */
section :global(th) { white-space: normal }
section :global(th:nth-child(n + 4)) { overflow-wrap: anywhere }

/* Three mishaps and the bad trip fit beside the plan on a laptop. */
@media (min-width: 48rem) {
  section :global(:is(th, td)) { padding-inline: 0.375rem }
}

@media (max-width: 40rem) {
  .outcome {
    width: 100%;
    align-items: baseline;
    grid-template-columns: 1fr auto;
    text-align: start;
  }

  .meter { grid-area: 2 / 1 / auto / -1 }
}
