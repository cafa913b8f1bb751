@import "stet/look";
@import "./print.css";

@palette { color: #a8432d; gray: warm; buttons: ink }

:root {
  --font-heading: "Iowan Old Style", "Palatino Linotype", Palatino, "Liberation Serif", serif;
  --desk: light-dark(#e9e3d9, #2a2623);
}

/* The planner's own color and lettering. */
.ink-brick { --ink: #a8432d; }
.ink-ochre { --ink: #94650c; }
.ink-forest { --ink: #2f6b4f; }
.ink-indigo { --ink: #35508f; }
.ink-plum { --ink: #7d3c6e; }
.ink-graphite { --ink: #444444; }
.face-serif { --display-font: var(--font-heading); --display-weight: 400; }

.face-sans {
  --display-font: Helvetica, Arial, "Liberation Sans", sans-serif;
  --display-weight: 700;
}

.studio {
  --page-ratio: calc(var(--page-width) / var(--page-height));

  display: grid;
  grid-template: "bar bar" auto "tools stage" minmax(0, 1fr) / auto minmax(0, 1fr);
  height: 100dvh;
}

.top-bar {
  grid-area: bar;
  display: flex;
  gap: 0.25rem;
  align-items: center;
  padding: 0.6rem 1.25rem;
  border-bottom: 1px solid var(--border);
}

.top-bar h1 {
  display: flex;
  gap: 0.5rem;
  align-items: center;
  margin: 0 auto 0 0;
  font-size: 1.35rem;
  white-space: nowrap;
}

.top-bar h1 svg { color: var(--primary-text); }

.tools {
  grid-area: tools;
  display: flex;
  flex-direction: column;
  width: 22.5rem;
  border-right: 1px solid var(--border);
}

.tools [role="tablist"] { flex: none; margin: 0; padding: 0.25rem 1.25rem 0; }
.tools [role="tab"] { flex: 1; justify-content: center; }
.panel { flex: 1; min-height: 0; margin: 0; padding: 0 1.25rem; overflow-y: auto; }

.panel section {
  display: grid;
  grid-template-columns: minmax(0, 1fr);
  gap: 0.75rem;
  padding-block: 1rem;
}

.panel section + section { border-top: 1px solid var(--border); }
.panel :is(h2, p) { margin: 0; }
.panel h2 { font-size: 1rem; overflow-wrap: anywhere; }
.pair { display: grid; grid-template-columns: repeat(2, minmax(0, 1fr)); gap: 0.75rem; }
.chips { display: flex; flex-wrap: wrap; gap: 0.4rem; }

/* A contrast theme marks what's chosen in its own colors, since an ink may not show against it. */
@media not (forced-colors: active) {
  .chips [aria-pressed="true"] { background: var(--ink); color: white; }
}

.stage { grid-area: stage; display: flex; flex-direction: column; background: var(--desk); }

/* The book is as large as fits on the desk, at its paper's own proportions. */
.desk { flex: 1; display: grid; min-height: 0; container-type: size; }

.opening {
  display: grid;
  grid-template-columns: repeat(2, min(47cqw, (100cqh - 4.5rem) * var(--page-ratio)));
  place-content: center;
  width: 100cqw;
  height: 100cqh;
  padding-bottom: 1.75rem;
}

/* A page shows what will be printed, so a contrast theme leaves its colors alone. */
.leaf {
  forced-color-adjust: none;
  position: relative;
  background: white;
  box-shadow: 0 1px 2px #0003, 0 14px 24px -12px #0006;
}

.leaf.right { grid-column: 2; }
.leaf::after { content: ""; position: absolute; inset: 0; pointer-events: none; }

.leaf.left::after {
  background: linear-gradient(to left, #4a35202e, #4a35200a 2.5%, transparent 8%);
}

.leaf.right::after { background: linear-gradient(to right, #4a352020, transparent 5%); }

/* Notices keep clear of the page controls. Toasts go side by side in the top bar's empty middle,
   and Stet's own notices, such as that of a failed save, go over the totals. */
@media (width >= 56rem) {
  .toasts:popover-open {
    --toasts-inset: 0.25rem 13rem auto 23rem;

    display: flex;
    flex-wrap: wrap;
    gap: 0.25rem 0.5rem;
    justify-content: center;
    align-items: start;
    width: auto;
    pointer-events: none;
  }

  .toast { flex: 1 1 16rem; max-width: max-content; margin: 0; pointer-events: auto; }
  #notices { inset: auto auto 0.5rem 0.5rem; max-width: 21.5rem; margin: 0; }
}

@media (width < 56rem) {
  .studio { grid-template: "bar" auto "stage" auto "tools" auto / minmax(0, 1fr); height: auto; }
  .tools { width: auto; border: 0; }
  .top-bar { padding-inline: 0.75rem; }
  .top-bar h1 { font-size: 1.1rem; }
  .desk { flex: none; height: calc(47vw / var(--page-ratio) + 4.5rem); }

  /* Here the page scrolls under the notices, so the controls stay above the room that two take. */
  .stage:has(~ .toasts .toast) .page-controls, div:has(~ #notices > *) .page-controls {
    position: sticky;
    bottom: 9rem;
    background: var(--desk);
  }
}
