.name {
  display: inline;
  padding: 0;
  font: inherit;
  color: inherit;
  text-align: start;
  text-decoration: underline dotted var(--muted-foreground);
  text-underline-offset: 3px;
}

.name:hover { color: var(--primary-text) }

.small-print { width: min(38rem, 100vw); max-width: none }
header { display: flex; justify-content: space-between; align-items: start; gap: 1rem }
h3 { margin: 1.5rem 0 0.25rem; font: 700 1.125rem var(--font-heading) }
p, ul { margin-block: 0 }

dl {
  display: grid;
  grid-template-columns: auto 1fr;
  gap: 0.375rem 1rem;
  align-items: baseline;
  margin: 0;
}

dt { color: var(--muted-foreground) }
dd { margin: 0 }
small { color: var(--muted-foreground); font-size: 0.75rem }

.box { padding: 0.5rem 0.625rem; border-radius: 10px }

.section, .group {
  display: grid;
  grid-template-columns: repeat(auto-fill, minmax(9.75rem, 1fr));
  gap: 0.375rem;
}

.section {
  margin-top: 0.75rem;
  border: 2px solid #7d5bb0;
  background: color-mix(in srgb, #7d5bb0 7%, var(--card));
}

.group { border: 2px solid #b2406b; background: color-mix(in srgb, #b2406b 7%, var(--card)) }
.group, .deductible, :is(.section, .group) > .heading { grid-column: 1 / -1 }

.category {
  border: 1px solid var(--border);
  border-radius: 6px;
  background: var(--card);
  font-size: 0.8125rem;
}

.category:has(b) { border: 2px solid #d9593d }
.heading { display: flex; justify-content: space-between; gap: 0.5rem }
.section > .heading { font-size: 1rem; font-weight: 700 }
.deductible { text-align: end }
.excluded { color: var(--lost-text) }
