.sheet-heading { display: flex; flex-wrap: wrap; align-items: center; gap: 0.5rem 0.75rem; }

.title {
  flex: 1 1 14rem;
  margin-inline-start: -0.4rem;
  padding-inline: 0.4rem;
  border-color: transparent;
  background: none;
  box-shadow: none;
  font-size: 1.45rem;
  font-weight: 700;
}
.title:hover { border-color: var(--border); }

.water { display: flex; align-items: center; gap: 0.5rem; white-space: nowrap; }
.water .input { width: 7.5rem; }
