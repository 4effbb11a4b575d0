/* A long name wraps, and leaves part of the next tab in view. */
.mishap {
  width: max-content;
  max-width: min(24rem, 55vw);
  padding-block: 0.25rem;
  text-align: start;
  white-space: normal;
  overflow-wrap: anywhere;
}

/* The bad trip's tab is the last, and would be out of sight in a row that scrolls. */
.has-bad-trip :global([role="tablist"]) { flex-wrap: wrap; row-gap: 0 }

.summaries {
  display: grid;
  grid-template-columns: repeat(auto-fit, minmax(13rem, 1fr));
  gap: 0.75rem;
  margin: 0 0 1rem;
  padding: 0;
  list-style: none;
}

.summaries li {
  display: grid;
  gap: 0.125rem;
  margin: 0;
  padding: 0.875rem 1rem 1rem;
  border-radius: 12px;
  background: var(--paper);
}

.summaries h3 { margin: 0; font-size: 1rem }
.headline { color: var(--muted-foreground); font-style: italic }
.pays { margin: 0.25rem 0 }
.pays b { font: 700 1.625rem var(--font-heading); color: var(--paid-text) }
.loses { margin: -0.25rem 0 0.375rem }
.loses b { color: var(--lost-text) }
.bar { display: flex; gap: 1px; height: 14px; border-radius: 4px; overflow: hidden }
.bar div { transition: width 0.3s }

.trip-cost { margin: 0 0 0.75rem; font-size: 1.125rem }
.claim, .limits-left { margin-top: 1.75rem }
.claim h3, .gone { overflow-wrap: anywhere }
:is(.claim, .limits-left) h3 { margin: 0 0 0.5rem; font: 700 1.1875rem var(--font-heading) }
.gone { margin: 0 0 0.5rem; color: var(--muted-foreground) }

.paid { background: var(--paid) }
.step-exclusions { background: light-dark(#5c4a45, #a08d87) }
.step-depreciation { background: #ecc45c }
.step-item_caps { background: #ee9a6c }
.step-category_caps { background: #d9593d }
.step-shared_caps { background: #b2406b }
.step-headline_limits { background: #7d5bb0 }
.step-deductibles { background: #9aa6b5 }
.swatch { flex: none; align-self: center; width: 0.75rem; height: 0.75rem; border-radius: 3px }

.label {
  display: flex;
  flex-wrap: wrap;
  align-items: baseline;
  gap: 0 0.5rem;
  min-width: 8.5rem;
  white-space: normal;
  overflow-wrap: anywhere;
}

.figure { display: grid; justify-items: end; min-width: 6rem; line-height: 1.3 }

.figure small, .label small {
  color: var(--muted-foreground);
  font-size: 0.75rem;
  font-weight: 400;
  white-space: normal;
}

.kind-step, .kind-left { font-weight: 600 }
.label:is(.kind-cut, .kind-share) { padding-inline-start: 1.25rem }
.kind-cost, .kind-payout, .kind-own_loss { font-size: 1rem; font-weight: 700 }
.kind-payout { color: var(--paid-text) }
.kind-own_loss { color: var(--lost-text) }

.working :global(td) { height: auto; padding: 0.3rem 0.75rem; box-shadow: none }
.working :global(tr) { box-shadow: none }
.working :global(th) { padding-inline: 0.75rem }

.working :global(tr):has(.kind-step, .kind-cost) {
  --row-background: color-mix(in srgb, var(--paper) 70%, var(--card));
}

.working :global(tr):has(.kind-payout) {
  --row-background: color-mix(in srgb, var(--paid) 14%, var(--card));
}

.working :global(tr):has(.kind-own_loss) {
  --row-background: color-mix(in srgb, var(--lost) 18%, var(--card));
}

.label.kind-step small { flex-basis: 100%; padding-inline-start: 1.25rem; line-height: 1.2 }

/* A table that needn't scroll sideways can keep its header in view as the page scrolls. */
@media (min-width: 44rem) {
  .working.fits { overflow: visible }
}

@media (max-width: 40rem) {
  .working { margin-inline: -0.875rem; width: auto; max-width: none }
  .working :global(:is(td, th)) { padding-inline: 0.3rem; white-space: normal }
  .label, .figure { font-size: 0.8125rem }
  .label { min-width: 6.25rem; column-gap: 0.25rem }
  .label:is(.kind-cut, .kind-share) { padding-inline-start: 1rem }
  .label.kind-step { flex-wrap: nowrap }
  .label.kind-step small { display: none }
  .label.kind-left { min-width: 0; overflow-wrap: normal }
  .figure { min-width: 0 }
  .figure.kind-left { font-size: 0.75rem; font-weight: 400 }
  .figure small { font-size: 0.6875rem }
}
