.page-controls {
  display: grid;
  gap: 0.25rem;
  width: min(100%, 46rem);
  margin-inline: auto;
  padding: 0 1rem 0.75rem;
}

.turning { display: flex; gap: 0.75rem; align-items: center; min-width: 0; }
.turning button { flex: none; }
.turning input { flex: 1; min-width: 0; }

.place {
  min-width: 6.5em;
  color: var(--muted-foreground);
  font-variant-numeric: tabular-nums;
  text-align: center;
  white-space: nowrap;
}

.months {
  display: flex;
  gap: 2px;
  justify-content: safe center;
  overflow-x: auto;
  padding: 0.25rem;
}

.months button { flex: none; }

@media not (forced-colors: active) {
  .turning button { background: var(--background); }
  .turning [aria-pressed="true"] { background: var(--ink); color: white; }
  .months [aria-current="true"] { background: var(--ink); color: white; }
}
