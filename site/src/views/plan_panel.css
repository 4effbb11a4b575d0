header { display: flex; align-items: center; gap: 0.25rem; margin-bottom: 0.5rem }
header h2 { margin: 0; margin-inline-end: 0.375rem }
header .end { margin-inline-start: auto }

small {
  min-width: 1.25rem;
  padding-inline: 0.3rem;
  border-radius: 1rem;
  background: var(--muted);
  font-size: 0.75rem;
}

footer {
  display: flex;
  gap: 1.25rem;
  margin-top: 1rem;
  padding-top: 0.75rem;
  border-top: 1px solid var(--border);
}
