.always { flex: none; margin-inline-start: auto; }
.more { display: none; }

@media screen and (width >= 60rem) {
  .flags {
    position: sticky;
    bottom: 0;
    z-index: 5;
    display: flex;
    flex: 1 1 4.4rem;
    align-items: start;
    gap: 0.25rem;
    min-height: 0;
    max-height: max-content;
    overflow-y: auto;
    padding-block: 0.5rem;
    border-top: 1px solid var(--border);
    background: var(--background);
  }
  .flags.expanded { flex-basis: 50vh; }
  .more { display: inline-flex; position: sticky; top: 0; }
}
