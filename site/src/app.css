.bar {
  display: flex;
  align-items: center;
  gap: 0.25rem;
  padding: 0.5rem 1rem;
  border-bottom: 1px solid var(--border);
}

h1 { display: flex; align-items: center; gap: 0.6rem; margin: 0 auto 0 0; font-size: 1.05rem; }
h1 img { width: 1.8rem; }

main {
  display: flex;
  align-items: start;
  gap: 1.5rem;
  max-width: 88rem;
  margin: 0 auto;
  padding: 1rem;
}

aside {
  position: sticky;
  top: 1rem;
  flex: 0 0 clamp(15rem, 23.5vw, 21rem);
  max-height: calc(100dvh - 2rem);
  overflow-y: auto;
  border-radius: 0.8rem;
}

.work, .panel { display: grid; grid-template-columns: minmax(0, 1fr); gap: 0.7rem; }
.work { flex: 1; min-width: 0; }

/* The flags take whatever room a short table leaves in the window. */
@media screen and (width >= 60rem) {
  .work { display: flex; flex-direction: column; min-height: calc(100dvh - 5.25rem); }
}

@media screen and (width < 60rem) {
  main { flex-direction: column-reverse; align-items: stretch; }
  aside { position: static; flex: none; align-self: center; width: min(100%, 24rem); max-height: none; }
}

@media screen and (width < 30rem) {
  .bar { gap: 0; padding-inline-end: 0.25rem; }
  .work :global([role=tablist]) { gap: 0.6rem; font-size: 0.85rem; }
  .work :global([role=tab]) { font-size: inherit; }
  h1 { font-size: 0.85rem; line-height: 1.1; }
}

@media print {
  .bar { display: none; }
  main { gap: 1rem; padding: 0; zoom: 0.75; }
  aside { position: static; flex-basis: 18rem; max-height: none; }
}
