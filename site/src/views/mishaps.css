.mishap {
  flex: 1;
  min-width: 0;
  display: grid;
  grid-template-columns: minmax(0, 1fr) auto;
  align-items: center;
}

.mishap .entry { padding-block: 0.25rem }
.mishap label { justify-self: start; align-items: center; padding: 0.25rem; font-weight: 400 }
.tick-note { margin: 0; color: var(--lost-text) }

/* It stays in the page while it's empty, so that a screen reader hears it fill. */
.tick-note:empty { position: absolute }

/* A small phone needs the picture's room for the words. */
@media (max-width: 23rem) {
  .mishap :global(.picture) { display: none }
}
