.segmented { display: flex; width: 100%; }
.segmented button { flex: 1; }

.templates { display: grid; grid-template-columns: repeat(3, minmax(0, 1fr)); gap: 0.4rem; }

.templates button {
  display: grid;
  gap: 0.35rem;
  justify-items: center;
  padding: 0.55rem 0 0.35rem;
  border: 2px solid transparent;
  border-radius: var(--radius);
  font-size: 0.78rem;
}

@media not (forced-colors: active) {
  .templates button { background: var(--desk); }
  .templates [aria-pressed="true"] { border-color: var(--primary-text); }
}

.templates svg {
  forced-color-adjust: none;
  width: auto;
  height: 3.6rem;
  background: white;
  box-shadow: 0 1px 2px #0004;
}

.templates rect { fill: #e4e0da; stroke: white; stroke-width: 0.6; }
.templates .dated { fill: color-mix(in srgb, var(--ink) 45%, white); }
.templates path { stroke: #0005; stroke-width: 0.2; }
