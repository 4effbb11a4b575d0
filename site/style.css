@import "stet/look";

@palette { color: #0f6b66; gray: warm }

/* Throughout the page, green is what a policy pays and orange is what the traveler loses. */
:root {
  --font-heading: "Iowan Old Style", Charter, "Palatino Linotype", Georgia, "Liberation Serif", serif;
  --radius: 8px;
  --paper: light-dark(#f7f3ea, #0d0c0a);
  --ink: light-dark(#12403f, #173f3e);
  --paid: light-dark(#2a9d8a, #3fb8a3);
  --paid-text: light-dark(#0f6b5c, #6fd6c2);
  --lost: light-dark(#ee9a6c, #d9825a);
  --lost-text: light-dark(#a8430f, #f5a983);
}

html, body { background: var(--paper) }
h2 { font: 700 1.5rem/1.25 var(--font-heading) }
hgroup { margin-block-end: 0.875rem }
[role="tabpanel"] { padding-block-start: 0.875rem }
[role="tooltip"] { overflow-wrap: anywhere }

/* Each section of the results is a sheet of paper. */
.sheet {
  padding: 1.25rem clamp(0.875rem, 2vw, 1.5rem);
  border: 1px solid var(--border);
  border-radius: 16px;
  background: var(--card);
  --row-background: var(--card);
}

.masthead, .workbench {
  max-width: 92rem;
  margin-inline: auto;
  padding-inline: clamp(0.875rem, 2.5vw, 2rem);
}

.masthead { display: flex; align-items: center; gap: 1rem; padding-block: 1rem }

.masthead h1 {
  display: flex;
  align-items: center;
  gap: 0.5rem;
  font-size: 1.75rem;
  white-space: nowrap;
}

.masthead h1 svg { color: var(--primary-text) }
.masthead p { margin: 0; color: var(--muted-foreground) }

.workbench {
  display: grid;
  grid-template-columns: minmax(0, 1fr);
  gap: 1.75rem;
  align-items: start;
  padding-block-end: 3rem;
}

/* On a wide screen the plan stays in view, so that she can change it while she reads the results. */
@media screen and (min-width: 68rem) {
  .workbench { grid-template-columns: 23.5rem minmax(0, 1fr) }

  .workbench > aside {
    position: sticky;
    top: 1rem;
    max-height: calc(100dvh - 2rem);
    overflow-y: auto;
  }
}

@media (max-width: 48rem) {
  .masthead { flex-wrap: wrap; gap: 0 1rem }
}

/* A row of belongings or mishaps is a button that opens its form, and then one that removes it. */
.entries { min-height: 0; margin: 0; padding: 0; list-style: none; outline: none }
.entries > li { display: flex; align-items: center; gap: 0.125rem; margin: 0 }
.entries > li + li { border-top: 1px solid var(--border) }

.entry {
  flex: 1;
  min-width: 0;
  display: flex;
  align-items: center;
  gap: 0.625rem;
  padding: 0.5rem 0.25rem;
  border-radius: var(--radius);
  text-align: start;
}

.entry:hover { background: var(--muted) }
.entry .words { flex: 1; min-width: 0; display: grid; overflow-wrap: anywhere; white-space: normal }
.entry small { color: var(--muted-foreground) }

.picture {
  flex: none;
  display: grid;
  place-items: center;
  width: 2.125rem;
  height: 2.125rem;
  border-radius: 50%;
  background: var(--paper);
  color: var(--primary-text);
}

.empty { padding-block: 1.5rem }
.pair { display: grid; grid-template-columns: repeat(auto-fit, minmax(10rem, 1fr)); gap: 1rem }
