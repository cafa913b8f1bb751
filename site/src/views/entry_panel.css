.entry { display: flex; flex: 1; align-items: center; min-width: 0; }

.about {
  display: grid;
  flex: 1;
  gap: 0.1rem;
  justify-content: start;
  min-width: 0;
  padding-block: 0.25rem;
  text-align: start;
  overflow-wrap: anywhere;
}

.about small { color: var(--muted-foreground); }
.about .times { color: var(--primary-text); }
