.design {
  --guide: #2f6fd0;
  --widest: 47cqw;

  position: relative;
  display: grid;
  grid-auto-flow: column;
  grid-auto-columns: min(var(--widest), (100cqh - 3rem) * var(--page-ratio));
  place-self: center;
  user-select: none;
}

.design.single { --widest: 90cqw; }

.block { position: absolute; }
.block button { position: absolute; inset: 1px; width: auto; height: auto; min-height: 0; border: 1px dashed #2f6fd066; border-radius: 3px; background: none; cursor: grab; }
.block button:hover { background: #2f6fd00f; }
.selected { z-index: 1; }
.selected button { border: 2px solid var(--guide); background: #2f6fd00f; }
