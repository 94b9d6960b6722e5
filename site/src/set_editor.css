.editor { width: 46rem; }
.editor h2, .problem { margin: 0; }
.editor form { grid-template-columns: minmax(0, 1fr); max-width: none; }
.editor :global(:is(th, td)) { padding-inline: 0.3rem; }
.editor input { width: 100%; min-width: 0; }
.figure { display: flex; align-items: center; gap: 0.5rem; margin: 0; }
.figure small { flex: 0 0 8rem; }
.buttons { display: flex; }
