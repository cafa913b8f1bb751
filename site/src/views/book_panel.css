.inks { display: flex; gap: 0.75rem; padding: 0.25rem; }

.inks button {
  forced-color-adjust: none;
  width: 1.9rem;
  height: 1.9rem;
  border-radius: 50%;
  background: var(--ink);
}

.inks [aria-pressed="true"] {
  box-shadow: 0 0 0 2px var(--background), 0 0 0 4px var(--foreground);
}

.totals {
  display: grid;
  grid-template-columns: repeat(4, 1fr);
  margin: 0;
  padding: 0.6rem 1.25rem;
  border-top: 1px solid var(--border);
}

.totals div { display: flex; flex-direction: column-reverse; align-items: center; }
.totals dd { margin: 0; font: 1.4rem/1.1 var(--font-heading); }
.totals dt { color: var(--muted-foreground); font-size: 0.75rem; }
