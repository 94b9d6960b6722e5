.totals { display: grid; grid-template-columns: repeat(auto-fit, minmax(10rem, 1fr)); gap: 0.6rem; margin: 0; }
.totals > div { padding-inline-start: 0.7rem; border-inline-start: 2px solid var(--border); }
.totals dd { margin: 0; }
.totals dt, .note { color: var(--muted-foreground); font-size: 0.8rem; }
.note { white-space: nowrap; overflow: hidden; text-overflow: ellipsis; }
.figure { font-size: 1.3rem; font-weight: 700; line-height: 1.25; }
