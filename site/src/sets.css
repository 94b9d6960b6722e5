.standard { display: flex; align-items: center; gap: 0.5rem; min-width: 0; margin-inline-end: 0.4rem; }
.standard select { width: 15rem; min-width: 0; }

.name, li { overflow-wrap: anywhere; }
ol { margin: 0; padding: 0; list-style: none; }
li { margin: 0; }
.buttons { display: flex; gap: 0.2rem; }

/* On a phone each set is a card, and its pieces need the whole width. */
li small { display: inline-block; }
.sets :global(td:has(ol)) { grid-column: 1 / -1; flex-basis: 100%; }
