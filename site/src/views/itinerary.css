.dates { display: grid; grid-template-columns: 1fr 1fr; gap: 1rem; align-items: end }
.return { display: grid; margin: 0; line-height: 1.35 }
.return small { color: var(--muted-foreground) }

.stop {
  flex: 1;
  padding-block-end: 0.375rem;
  min-width: 0;
  display: grid;
  grid-template-columns: minmax(0, 1fr) 7rem;
  gap: 0.375rem 0.5rem;
  align-items: center;
}

.stop > button { justify-self: end }
.stop select { width: 100% }
.when { color: var(--muted-foreground); font-weight: 600 }
.activities { grid-column: 1 / -1 }
.uncounted { display: block; margin-top: 0.25rem; color: var(--lost-text); overflow-wrap: anywhere }
.unlisted { color: var(--muted-foreground); font-weight: 400 }

/* Enter won't pick the list's active option here, so it shouldn't look chosen. */
.activities:has(.between-entries) :global([aria-selected="true"]):not(:hover) {
  background: none;
  outline: none;
}
