.fields {
  display: grid;
  grid-template-columns: repeat(auto-fit, minmax(7.5rem, 1fr));
  gap: 0.75rem;
}

.weekdays { display: grid; grid-template-columns: repeat(7, minmax(0, 1fr)); gap: 0; }
.weekdays label { display: flex; flex-direction: column; gap: 0.2rem; align-items: center; }
.extras { justify-self: start; }

.preview {
  display: grid;
  gap: 0.2rem;
  align-content: center;
  min-height: 4.5rem;
  padding: 0.6rem 0.9rem;
  border-radius: var(--radius);
  background: var(--muted);
}
