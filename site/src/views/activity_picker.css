.uncounted { display: block; margin-top: 0.25rem; color: var(--lost-text); overflow-wrap: anywhere }
.unlisted { color: var(--muted-foreground); font-weight: 400 }

/* Enter won't pick the list's active option here, so it shouldn't look chosen. */
.activities:has(.between-entries) :global([aria-selected="true"]):not(:hover) {
  background: none;
  outline: none;
}
