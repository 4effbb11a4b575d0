header {
  display: flex;
  flex-wrap: wrap;
  justify-content: space-between;
  align-items: start;
  gap: 0 1rem;
}

header hgroup { flex: 1 1 20rem; display: grid }

/* A refusal takes the place of the longer text, so that nothing moves as she leaves the field. */
header .about, header .refusal { grid-area: 2 / 1; margin-block: 0.25rem 0 }
header .about:has(+ .refusal) { visibility: hidden }
header .refusal { color: var(--lost-text); font-weight: 600 }

header .input { width: 9rem; font-size: 1.125rem; font-weight: 700 }
ul { margin: 0; padding: 0; list-style: none }
li { margin: 0 }

.line {
  display: grid;
  grid-template-columns: 12rem minmax(0, 1fr) 7rem;
  grid-template-areas: "name track most";
  column-gap: 1.25rem;
  align-items: center;
}

.name {
  grid-area: name;
  display: flex;
  justify-content: space-between;
  align-items: baseline;
  gap: 0.5rem;
}

.name small, .heads { color: var(--muted-foreground) }

.most {
  grid-area: most;
  display: flex;
  justify-content: end;
  align-items: center;
  gap: 0.125rem;
  font-variant-numeric: tabular-nums;
}

.most button { flex: none }
.most [aria-expanded="true"] :global(svg) { rotate: 180deg }
.out :is(.name b, .most b) { color: var(--muted-foreground); font-weight: 400 }
.out .name :global(button) { text-decoration: line-through }

/* The slider overhangs by half its thumb, so that the thumb's center is over the line. */
input[type="range"] {
  grid-area: track;
  appearance: none;
  width: calc(100% + 26px);
  max-width: none;
  height: 26px;
  margin: 0 -13px;
  padding: 0;
  border: 0;
  background: none;
  cursor: ew-resize;
  overflow: visible;
  z-index: 1;
}

input[type="range"]::-webkit-slider-runnable-track {
  height: 26px;
  background: linear-gradient(var(--border) 0 0) center / calc(100% - 26px) 4px no-repeat;
}

input[type="range"]::-moz-range-track { height: 4px; background: var(--border) }

input[type="range"]::-webkit-slider-thumb {
  appearance: none;
  width: 26px;
  height: 26px;
  margin: 0;
  border: 7px solid var(--lost-text);
  border-radius: 50%;
  background: var(--card);
  box-shadow: none;
}

input[type="range"]::-moz-range-thumb {
  box-sizing: border-box;
  width: 26px;
  height: 26px;
  border: 7px solid var(--lost-text);
  border-radius: 50%;
  background: var(--card);
  box-shadow: none;
}

.track {
  grid-area: track;
  position: relative;
  --lane-height: 1.375rem;
  height: calc(var(--lanes) * var(--lane-height) + 0.875rem);
  background: linear-gradient(to right, var(--border) 1px, transparent 0) 0 0 / 12.5% 100%;
}

.beyond {
  position: absolute;
  inset-block: 0;
  right: 0;
  margin-left: -1px;
  border-left: 2px solid var(--lost-text);
  background: color-mix(in srgb, var(--lost) 16%, transparent);
}

.reach {
  position: absolute;
  top: calc(50% - 3px);
  height: 6px;
  border-radius: 3px;
  background: color-mix(in srgb, var(--paid) 55%, var(--card));
  transition: width 0.3s;
}

.out .reach { background: var(--lost) }

.dot {
  flex: none;
  display: inline-grid;
  place-items: center;
  width: 1.25rem;
  height: 1.25rem;
  border-radius: 50%;
  color: #fff;
  font-size: 0.6875rem;
  font-weight: 700;
  line-height: 1;
  cursor: default;
}

.track .dot {
  position: absolute;
  top: calc(50% + (var(--lane) - (var(--lanes) - 1) / 2) * var(--lane-height));
  translate: -50% -50%;
  box-shadow: 0 0 0 1.5px var(--card);
  transition: left 0.3s;
}

.series-0 { background: #2f5fa8 }
.series-1 { background: #8a4a9e }
.series-2 { background: #8f6a0a }
.series-3 { background: #b03a5b }
.series-4 { background: #3d7a35 }
.series-5 { background: #56606b }
.bad-trip { border-radius: 4px; background: var(--foreground); color: var(--card) }

.losses {
  grid-column: 1 / -1;
  display: flex;
  flex-wrap: wrap;
  gap: 0.375rem 1.5rem;
  margin: 0.25rem 0 0.5rem;
  padding: 0.5rem 0.75rem;
  border-radius: var(--radius);
  background: var(--paper);
}

.losses div, .losses dt { display: flex; align-items: center; gap: 0.375rem }
.losses dt { color: inherit; font-weight: 400 }
.losses dd { margin: 0; font-weight: 700; font-variant-numeric: tabular-nums }

.axis {
  grid-area: track;
  position: relative;
  height: 1.5rem;
  color: var(--muted-foreground);
  font-size: 0.75rem;
}

.axis span { position: absolute; top: 0.25rem; translate: -50% }

.legend {
  display: flex;
  flex-wrap: wrap;
  justify-content: center;
  gap: 0.375rem 1.25rem;
  margin-top: 0.625rem;
}

.legend li { display: flex; align-items: center; gap: 0.375rem }
.legend li, .losses dt { overflow-wrap: anywhere }

@media (max-width: 44rem) {
  .chart { padding: 0.5rem 0.625rem 0 }

  .line {
    grid-template-columns: minmax(0, 1fr) auto;
    grid-template-areas: "name most" "track track";
    column-gap: 0;
  }

  .heads small { display: none }
  .losses div { flex-basis: 100%; justify-content: space-between }
  .name { justify-content: start }
  .track { height: calc(var(--lanes) * var(--lane-height) + 0.5rem); margin-bottom: 0.25rem }
  .axis span:nth-child(even) { display: none }
  .axis span:last-child { translate: -75% }
}
