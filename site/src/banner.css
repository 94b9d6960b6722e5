.terms { flex: 1; text-align: end; overflow: hidden; text-overflow: ellipsis; }
.overall { white-space: nowrap; }
.overall strong { overflow: hidden; text-overflow: ellipsis; }
.overall button { flex: none; color: inherit; text-decoration: underline; }

/* The anchor's margin never gives way. Where it needs a second line, there's always room for one. */
.let-off { flex: none; color: var(--warning); font-weight: 600; }
@media screen and (width < 80rem) { .let-off + .terms { display: none; } }
@media screen and (width < 45rem) {
  .flag.overall {
    display: grid;
    grid-template-columns: auto minmax(0, max-content) 1fr;
    place-content: center start;
    place-items: center start;
    row-gap: 0;
    min-height: 2.6rem;
    padding-block: 0;
    line-height: 1.2;
  }
  .overall strong { max-width: 100%; }
  .let-off { grid-column: 2 / -1; font-size: 0.8rem; }
}
@media screen and (width < 30rem) { .overall { font-size: 0.8rem; } }
@media print {
  .overall:has(.let-off) { flex-wrap: wrap; row-gap: 0; white-space: normal; }
  .let-off, .let-off + .terms { flex: auto; }
}
