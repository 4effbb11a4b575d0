.stop {
  flex: 1;
  padding-block-end: 0.375rem;
  min-width: 0;
  display: grid;
  grid-template-columns: minmax(0, 1fr) 7rem;
  gap: 0.375rem 0.5rem;
  align-items: center;
}

.stop > button { justify-self: end }
.stop select { width: 100% }
.when { color: var(--muted-foreground); font-weight: 600 }
.stop > :global(.activities) { grid-column: 1 / -1 }
