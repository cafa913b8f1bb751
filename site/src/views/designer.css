.design {
  --guide: #2f6fd0;
  --widest: 47cqw;

  position: relative;
  display: grid;
  grid-auto-flow: column;
  grid-auto-columns: min(var(--widest), (100cqh - 3rem) * var(--page-ratio));
  place-self: center;
  user-select: none;
}

.design.single { --widest: 90cqw; }

/* These lie on white paper, whatever the theme. */
.block { forced-color-adjust: none; position: absolute; touch-action: none; }

.block button {
  position: absolute;
  inset: 1px;
  width: auto;
  height: auto;
  min-height: 0;
  border: 1px dashed #2f6fd066;
  border-radius: 3px;
  background: none;
  cursor: grab;
}

.block button:hover { background: #2f6fd00f; }
.selected { z-index: 1; }
.selected button { border: 2px solid var(--guide); background: #2f6fd00f; }

/* A corner's clear border makes it easier to catch than it looks. */
.corner {
  position: absolute;
  box-sizing: border-box;
  width: 22px;
  height: 22px;
  margin: -9px;
  border: 5px solid transparent;
  border-radius: 50%;
  background: var(--guide) padding-box;
}

.at-top_left { top: 0; left: 0; cursor: nwse-resize; }
.at-top_right { top: 0; right: 0; cursor: nesw-resize; }
.at-bottom_left { bottom: 0; left: 0; cursor: nesw-resize; }
.at-bottom_right { bottom: 0; right: 0; cursor: nwse-resize; }

/* Its height is fixed, so that a message can't move the page under a drag. */
.hint {
  height: 3.25rem;
  margin: 0;
  padding-inline: 1rem;
  color: var(--muted-foreground);
  text-align: center;
}

.refused { color: var(--primary-text); font-weight: 600; }
