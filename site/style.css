@import "stet/look";

@palette { color: #0b6aa2; gray: cool }

:root {
  --float: #ffb11f;
  --instrument: #4fd6c4;
  --release: #c9a2ff;
  --steel: #c5d3de;
}

/* The cursor mustn't scroll under the row's buttons or the flags. Any more padding than they cover
   would make a cell jump when it's clicked. */
:root { scroll-padding-top: 2.5rem; }

@media (width >= 60rem) {
  :root:has(.flags) { scroll-padding-bottom: 3rem; }
  :root:has(.flags .flag:nth-child(2)) { scroll-padding-bottom: 4.25rem; }
  :root:has(.flags.expanded .flag:nth-child(4)) { scroll-padding-bottom: min(9.75rem, 50vh); }
  :root:has(.flags.expanded .flag:nth-child(10)) { scroll-padding-bottom: min(23rem, 50vh); }
}

/* Toasts keep to the top of the window, since the flags are at its foot, and to the right of the
   tick boxes. The drawing is to the left of those, or else under the flags. Only the newest two
   show, and a long one scrolls, so they never reach far down. */
.toasts {
  --toasts-inset: 3.25rem 0.5rem auto auto;
  width: min(30rem, 100vw - 4.5rem);
  max-width: none;
  font-size: 0.85rem;
}
.toast:nth-child(n + 3) { display: none; }
.toast > span { max-height: 4lh; overflow-y: auto; white-space: pre-line; }

/* Here there's room beside the bar's buttons, the water depth and the margins. */
@media (width >= 60rem) {
  .toasts {
    --toasts-inset: 0.25rem calc(max(0px, 50vw - 44rem) + 21.5rem) auto auto;
    width: min(30rem, 100vw - 43rem);
  }
}

.hint { margin: 0; color: var(--muted-foreground); font-size: 0.82rem; }

.toolbar { display: flex; flex-wrap: wrap; align-items: center; gap: 0.4rem; }
.toolbar > p { flex: 1 1 18rem; }

.row-buttons {
  position: sticky;
  top: 0;
  z-index: 5;
  flex-wrap: nowrap;
  padding-block: 0.25rem;
  background: var(--background);
}
.row-buttons button { flex: none; }
.row-buttons .end { margin-inline-start: auto; }
.row-buttons .hint { overflow: hidden; white-space: nowrap; text-overflow: ellipsis; }

.row-buttons .under { display: flex; flex: none; align-items: center; gap: 0.4rem; margin: 0; white-space: nowrap; }
.row-buttons select { width: 13rem; text-overflow: ellipsis; }

.row-buttons:has(.problem) .under { display: none; }

@media (width < 75rem) { .row-buttons:has(.news) { flex-wrap: wrap; } }
@media (width < 60rem) { .row-buttons:has(.problem) { flex-wrap: wrap; } }

/* On a phone the choice of hardware takes a second line. */
@media (width < 43rem) {
  :root { scroll-padding-top: 5rem; }
  .row-buttons { flex-wrap: wrap; }
  .row-buttons .under { flex: 1 0 100%; }
  .row-buttons select { flex: 1; }
  .row-buttons .hint { display: none; }
}

/* The banner, the flags and the accepted cautions look alike. */
.list-of-flags { display: grid; flex: 1; gap: 0.25rem; min-width: 0; }
.flag {
  display: flex;
  gap: 0.5rem;
  margin: 0;
  padding: 0.4rem 0.7rem;
  border-radius: var(--radius);
  background: var(--warning-soft);
  color: var(--warning);
  overflow-wrap: anywhere;
}
.flag svg { flex: none; margin-top: 0.15rem; }
.flag.grave { background: var(--destructive-soft); color: var(--destructive); }
.flag.clear { background: var(--success-soft); color: var(--success); }
.flag.accepted { background: var(--accent); color: var(--foreground); }

/* Every table on the page. */
.figures { font-variant-numeric: tabular-nums; }
.figures th, .figures th * { white-space: normal; line-height: 1.2; vertical-align: bottom; }
.figures thead th { padding-bottom: 0.35rem; }
.figures small { color: var(--muted-foreground); }
.figures .pick { display: flex; align-items: center; gap: 0.5rem; font-weight: inherit; cursor: pointer; }

@page { size: landscape; margin: 10mm; }

@media print {
  .app .screen-only, [role=tab][aria-selected=false] { display: none; }
}

/* A row that's being dragged, and the place where it would land. */
tr:has(.grip.lifted) { opacity: 0.45; }
tr:has(.grip.above) > * { box-shadow: inset 0 3px var(--ring); }
tr:has(.grip.below) > * { box-shadow: inset 0 -3px var(--ring); }
