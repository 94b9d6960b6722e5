/* A button doesn't make its flag any taller. */
.small { flex: none; align-self: start; margin-block: -0.2rem; margin-inline: auto -0.5rem; }
.small:not(:hover) { background: var(--background); }

@media screen { .list-of-flags.on-paper { display: none; } }
.mark { flex: none; align-self: start; padding-inline: 0.4rem; border: 1px solid; border-radius: var(--radius); }

.reading { width: min(44rem, 100vw - 2rem); max-width: none; }
.reading .list-of-flags { max-height: 60dvh; margin-block: 0.75rem; overflow-y: auto; }
