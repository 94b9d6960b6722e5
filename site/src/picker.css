.picker { width: 36rem; margin-top: 8vh; }
.picker h2 { margin: 0; }
.picker .hint { margin-block: 0.25rem 0.75rem; }
.picker :global(input) { width: 100%; }
.picker :global([role=listbox]) { max-height: 55vh; overflow-y: auto; }

.group { padding: 0.6rem 0.5rem 0.15rem; color: var(--muted-foreground); font-size: 0.78rem; font-weight: 700; }
.choice { display: flex; flex: 1; flex-wrap: wrap; align-items: center; gap: 0 0.6rem; }
.choice small { margin-inline-start: auto; color: var(--muted-foreground); }
