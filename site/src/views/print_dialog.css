.choice {
  padding: 0.75rem;
  border: 1px solid var(--border);
  border-radius: var(--radius);
  cursor: pointer;
}

.choice:has(:checked) { border-color: var(--primary-text); }
.choice span { display: grid; gap: 0.15rem; }
.choice small, ol { color: var(--muted-foreground); }
ol { min-height: 6.5em; margin: 0; }
p.alert, .blanks { margin: 0; }
.crowded { display: flex; flex-wrap: wrap; gap: 0.5rem; align-items: center; }
.crowded p { flex: 1 1 12rem; margin: 0; }
