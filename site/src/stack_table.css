.parts :global(:is(th, td)) { padding-inline: 0.5rem; }
.parts :global(td.worked-out) { background-image: linear-gradient(#5a8cb412, #5a8cb412); }

/* A browser scrolls to what gets the focus, which would move the grid between the two clicks of a
   double click. It leaves alone a box that already covers the window, as this margin makes it do. */
.parts :global([role=grid]) { scroll-margin-block: 100vh; }

/* Any spare width goes to the names. */
.parts :global(:is(col, th):first-child) { width: auto !important; }
.parts :global(:is(col, th):last-child) { width: 5.25rem !important; }

.part { display: flex; align-items: center; gap: 0.45rem; min-width: 0; }
.part small { flex: none; min-width: 1.1rem; text-align: end; }
.name { overflow: hidden; text-overflow: ellipsis; }
.entered { color: var(--primary-text); }

.depth, .stretched { color: var(--muted-foreground); }
.depth.measured { color: var(--foreground); font-weight: 700; }
.depth.doubtful { color: var(--muted-foreground); text-decoration: line-through; }

.load { display: block; --mark: var(--success-mark); }
.over { color: var(--warning); font-weight: 700; --mark: var(--warning-mark); }
.failing, .parts .failing small { color: var(--destructive); font-weight: 700; --mark: var(--destructive); }
.gauge { display: block; height: 3px; border-radius: 2px; background: var(--accent); overflow: hidden; }
.gauge span { display: block; height: 100%; background: var(--mark); }

/* A joint's set goes under its row's name, and its pieces line up across the row's cells. */
.parts :global(td:has(.own)) { padding-block: 0; }
.own { display: grid; grid-template-columns: minmax(0, 1fr); align-content: center; height: 2.375rem; line-height: 1.2; }
.own .part { height: 1.3rem; margin-top: 0.15rem; }
.pieces { padding-bottom: 0.25rem; font-size: 0.8rem; }
.piece { display: grid; grid-template-columns: minmax(0, 1fr); align-content: center; height: 1.5rem; line-height: 1.2; }
.joint { margin-inline-start: 3.9rem; }
.piece .name { margin-inline-start: 4.9rem; }
.piece .entered { color: inherit; }
/* What's edited is the row's own figure, so the field stays level with that. */
.parts :global(tr:has(.pieces:not(.closed)) td input) { height: 2.375rem; }
.parts :global(tr:has(.pieces:not(.closed)) td) { vertical-align: top; }
@media screen { .pieces.closed { display: none; } }

.joint {
  display: flex;
  justify-self: start;
  align-items: center;
  gap: 0.2rem;
  width: auto;
  max-width: calc(100% - 3.9rem);
  min-height: 0;
  padding: 0;
  font-size: 0.74rem;
  white-space: nowrap;
  line-height: 1.2;
}
.joint:not(.over, .failing) { color: var(--muted-foreground); }
.joint:hover .set { text-decoration: underline; }
.joint :global(svg) { flex: none; width: 0.8rem; height: 0.8rem; }
.set { overflow: hidden; text-overflow: ellipsis; font-weight: 400; }
.trouble { flex: none; }

/* The names stay in view as the figures scroll, so on a phone they have to leave those some room. */
@media screen and (width < 36rem) {
  .parts :global(table) { min-width: 52rem !important; }
  .joint { max-width: calc(100% - 1rem); margin-inline-start: 1rem; }
  .piece .name { margin-inline-start: 2rem; }
}
