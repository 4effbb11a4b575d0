.wide-form { width: min(38rem, 100vw - 2rem); max-width: none }
fieldset { outline: none }

.things {
  display: grid;
  grid-template-columns: repeat(auto-fill, minmax(14rem, 1fr));
  gap: 0.375rem;
}

.things label {
  display: flex;
  align-items: center;
  gap: 0.5rem;
  padding: 0.4rem 0.625rem;
  border: 1px solid var(--border);
  border-radius: var(--radius);
  cursor: pointer;
}

.things label:has(:checked) {
  border-color: var(--lost);
  background: color-mix(in srgb, var(--lost) 14%, transparent);
}

.things span { flex: 1; min-width: 0; overflow-wrap: anywhere }

.bill {
  display: grid;
  grid-template-columns: minmax(0, 1fr) 7.5rem auto;
  gap: 0.5rem;
  align-items: center;
}

.total { margin: 0; margin-inline-end: auto; align-self: center }
