main { display: grid; grid-template-columns: minmax(0, 1fr); gap: 1.25rem; align-content: start }
footer { font-size: 0.8125rem }

.verdict {
  display: grid;
  gap: 0.75rem;
  padding: 1.25rem 1.5rem;
  border-radius: 16px;
  background: var(--ink);
  color: #f6f1e7;
}

/* The height is held, so that the slider below doesn't move as the sentence changes. */
.answer { margin: 0; min-height: 2lh; font: 1.625rem/1.3 var(--font-heading) }
.answer em { font-style: normal; font-weight: 700; color: #ffd58a }

.funnel {
  display: flex;
  flex-wrap: wrap;
  gap: 0.25rem 0.75rem;
  margin: 0;
  padding: 0;
  list-style: none;
  color: #c3d8d6;
}

.funnel li { margin: 0 }
.funnel b { color: #fff; font-size: 1.125rem }
.funnel li + li::before { content: "→" / ""; margin-inline-end: 0.75rem }

.catch {
  margin: 0;
  padding-top: 0.875rem;
  border-top: 1px solid #ffffff2e;
  color: #dce9e7;
  overflow-wrap: anywhere;
  --primary-text: #ffd58a;
  --muted-foreground: #c3d8d6;
}

.catch b { color: #ffd58a }

@media (max-width: 80rem) {
  .answer { font-size: 1.25rem }
}

@media (max-width: 40rem) {
  .verdict { padding: 1.125rem }
  .answer { min-height: 4lh }
  .funnel { display: grid; grid-auto-flow: column; font-size: 0.8125rem }
  .funnel b { display: block }
  .funnel li + li::before { content: none }
}
