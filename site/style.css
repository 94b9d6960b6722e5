@import "stet/look";

@palette { color: #0b6aa2; gray: cool }

:root {
  --float: #ffb11f;
  --instrument: #4fd6c4;
  --release: #c9a2ff;
  --steel: #c5d3de;
}

.hint { margin: 0; color: var(--muted-foreground); font-size: 0.82rem; }

.toolbar { display: flex; flex-wrap: wrap; align-items: center; gap: 0.4rem; }
.toolbar > p { flex: 1 1 18rem; }

.row-buttons { position: sticky; top: 0; z-index: 5; padding-block: 0.25rem; background: var(--background); }

/* Every table on the page. */
.figures { font-variant-numeric: tabular-nums; }
.figures th, .figures th * { white-space: normal; line-height: 1.2; vertical-align: bottom; }
.figures small { color: var(--muted-foreground); }
.figures .pick { display: flex; align-items: center; gap: 0.5rem; font-weight: inherit; cursor: pointer; }
