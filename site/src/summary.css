.site { display: flex; flex-wrap: wrap; align-items: center; gap: 0.5rem 0.75rem; }

.title {
  flex: 1 1 14rem;
  margin-inline-start: -0.4rem;
  padding-inline: 0.4rem;
  border-color: transparent;
  background: none;
  box-shadow: none;
  font-size: 1.45rem;
  font-weight: 700;
}
.title:hover { border-color: var(--border); }

.water { display: flex; align-items: center; gap: 0.5rem; white-space: nowrap; }
.water .input { width: 7.5rem; }

.totals { display: grid; grid-template-columns: repeat(auto-fit, minmax(10rem, 1fr)); gap: 0.6rem; margin: 0; }
.totals > div { padding-inline-start: 0.7rem; border-inline-start: 2px solid var(--border); }
.totals dd { margin: 0; }
.totals dt, .note { color: var(--muted-foreground); font-size: 0.8rem; }
.note { white-space: nowrap; overflow: hidden; text-overflow: ellipsis; }
.figure { font-size: 1.3rem; font-weight: 700; line-height: 1.25; }

.list-of-flags { display: grid; flex: 1; gap: 0.25rem; min-width: 0; }
.more { display: none; }
.terms { flex: 1; text-align: end; overflow: hidden; text-overflow: ellipsis; }
.overall { white-space: nowrap; }
.overall strong { overflow: hidden; text-overflow: ellipsis; }
.overall button { flex: none; color: inherit; text-decoration: underline; }

/* The anchor's margin never gives way. Where it needs a second line, there's always room for one. */
.let-off { flex: none; color: var(--warning); font-weight: 600; }
@media screen and (width < 80rem) { .let-off + .terms { display: none; } }
@media screen and (width < 45rem) {
  .flag.overall {
    display: grid;
    grid-template-columns: auto minmax(0, max-content) 1fr;
    place-content: center start;
    place-items: center start;
    row-gap: 0;
    min-height: 2.6rem;
    padding-block: 0;
    line-height: 1.2;
  }
  .overall strong { max-width: 100%; }
  .let-off { grid-column: 2 / -1; font-size: 0.8rem; }
}
@media screen and (width < 30rem) { .overall { font-size: 0.8rem; } }
@media print {
  .overall:has(.let-off) { flex-wrap: wrap; row-gap: 0; white-space: normal; }
  .let-off, .let-off + .terms { flex: auto; }
}

@media screen and (width >= 60rem) {
  .flags {
    position: sticky;
    bottom: 0;
    z-index: 5;
    display: flex;
    flex: 1 1 4.4rem;
    align-items: start;
    gap: 0.25rem;
    min-height: 0;
    max-height: max-content;
    overflow-y: auto;
    padding-block: 0.5rem;
    border-top: 1px solid var(--border);
    background: var(--background);
  }
  .flags.expanded { flex-basis: 50vh; }
  .more { display: inline-flex; position: sticky; top: 0; }
}

.flag {
  display: flex;
  gap: 0.5rem;
  margin: 0;
  padding: 0.4rem 0.7rem;
  border-radius: var(--radius);
  background: var(--warning-soft);
  color: var(--warning);
  overflow-wrap: anywhere;
}
.flag :global(svg) { flex: none; margin-top: 0.15rem; }
.flag.grave { background: var(--destructive-soft); color: var(--destructive); }
.flag.clear { background: var(--success-soft); color: var(--success); }
.flag.accepted { background: var(--accent); color: var(--foreground); }

/* A button doesn't make its flag any taller. */
.flag .small { flex: none; align-self: start; margin-block: -0.2rem; margin-inline: auto -0.5rem; }
.flag .small:not(:hover) { background: var(--background); }
.always { flex: none; margin-inline-start: auto; }

@media screen { .on-paper { display: none; } }
.mark { flex: none; align-self: start; padding-inline: 0.4rem; border: 1px solid; border-radius: var(--radius); }

.reading { width: min(44rem, 100vw - 2rem); max-width: none; }
.reading .list-of-flags { max-height: 60dvh; margin-block: 0.75rem; overflow-y: auto; }
