.wide-form { width: min(38rem, 100vw - 2rem); max-width: none }
fieldset { outline: none }

.things {
  display: grid;
  grid-template-columns: repeat(auto-fill, minmax(14rem, 1fr));
  gap: 0.375rem;
  align-items: start;
}

.thing { border: 1px solid var(--border); border-radius: var(--radius) }

.things label {
  display: flex;
  align-items: center;
  gap: 0.5rem;
  padding: 0.4rem 0.625rem;
  cursor: pointer;
}

.thing:has(:checked) {
  border-color: var(--lost);
  background: color-mix(in srgb, var(--lost) 14%, transparent);
}

.things span { flex: 1; min-width: 0; overflow-wrap: anywhere }
.things .how-many { padding-block-start: 0; font-weight: 400 }
.how-many input { flex: none; width: 4rem; background: var(--card) }

/* A refusal may quote a long name. */
.alert { overflow-wrap: anywhere }

.bill {
  display: grid;
  grid-template-columns: minmax(0, 1fr) 7.5rem auto;
  gap: 0.5rem;
  align-items: center;
}

.total { margin: 0; margin-inline-end: auto; align-self: center }
