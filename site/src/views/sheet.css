/* Lengths inside a sheet are in millimeters, the units of its viewBox. */
.sheet {
  --black: #26221f;
  --gray: #6f6963;
  --pale: #c6c1bb;

  display: block;
  width: 100%;
  font-family: Helvetica, Arial, "Liberation Sans", sans-serif;
  font-weight: 400;
  text-rendering: geometricPrecision;
}

.paint-tint { fill: color-mix(in srgb, var(--ink) 20%, white); }
.paint-shade { fill: color-mix(in srgb, var(--ink) 13%, white); }
.paint-wash { fill: color-mix(in srgb, var(--ink) 6%, white); }
.paint-solid { fill: var(--ink); }
.paint-ring { fill: none; stroke: var(--gray); stroke-width: 0.14; }

path { fill: none; stroke: var(--pale); stroke-width: 0.15; }
.pen-dotted { stroke-dasharray: 0.4 0.9; }

.pen-dots {
  stroke: #aaa49d;
  stroke-width: 0.45;
  stroke-linecap: round;
  stroke-dasharray: 0.001 4.999;
}

.pen-rule { stroke: var(--black); stroke-width: 0.22; }
.pen-accent { stroke: var(--ink); stroke-width: 0.3; }

text { fill: var(--black); }

/* These are fitted closely, letter by letter, and kerning would widen some pairs. */
.text-entry, .text-figure, .text-caption { font-kerning: none; }

.text-year, .text-title, .text-subtitle, .text-date, .text-folio {
  font-family: var(--display-font);
  font-variant-numeric: lining-nums;
}

.text-year, .text-title { font-weight: var(--display-weight); }
.text-year { fill: var(--ink); }
.text-caption, .text-tab { fill: var(--ink); font-weight: 700; }
.text-caption { letter-spacing: 0.1em; }
.text-entry, .text-subtitle { fill: var(--ink); font-style: italic; }
.text-outside { fill: #b3ada6; }
.text-quiet { fill: var(--gray); }
.text-reversed { fill: white; font-weight: 700; }

@media screen {
  a text { text-decoration: underline; }
  a:is(:hover, :focus-visible) text { fill: var(--ink); }
}

a { text-decoration: none; }
