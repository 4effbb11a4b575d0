ul { margin: 0; padding: 0; list-style: none }
li { margin: 0 }

.cards {
  display: grid;
  grid-template-columns: repeat(auto-fill, minmax(min(20rem, 100%), 1fr));
  gap: 0.75rem;
}

.cards > li {
  display: grid;
  gap: 0.625rem;
  align-content: start;
  padding: 0.875rem 1rem;
  border-radius: 12px;
  background: var(--paper);
}

.title, .reasons li {
  display: flex;
  flex-wrap: wrap;
  justify-content: space-between;
  align-items: baseline;
  gap: 0 0.75rem;
}

h3 { margin: 0; font-size: 1rem }
.count { color: var(--lost-text); font-weight: 600 }
.reasons span { overflow-wrap: anywhere }
small { color: var(--muted-foreground) }

.strip {
  position: relative;
  height: 14px;
  border-radius: 4px;
  overflow: hidden;
  background: var(--paid);
}

.strip div { position: absolute; inset-block: 0; min-width: 2px; background: var(--lost) }

.ruled::after {
  content: "";
  position: absolute;
  inset: 0;
  background: linear-gradient(to left, var(--paper) 2px, transparent 0) 0 0 / calc(100% / var(--days)) 100%;
}
