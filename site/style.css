@import "stet/look";

@palette { color: #c2412d; gray: warm }

:root {
  --radius: 10px;
  --font-size: 0.9375rem;
  --font-heading: "Iowan Old Style", "Palatino Linotype", Palatino, Georgia, "Liberation Serif", serif;
  --paper: light-dark(#f8f1e3, #12100e);
  --sheet: light-dark(#fffdf7, #1d1a17);
  --caught: #4b3577;
  --safe: #ffd04d;
  --ink: #2b2233;
}

html, body { background: var(--paper); }

.page { max-width: 78rem; margin: 0 auto; padding: 0.75rem 1.25rem 1.25rem; }
.page > header { display: flex; flex-wrap: wrap; align-items: center; justify-content: end; gap: 0.5rem 1.5rem; margin-bottom: 0.75rem; }
h1 { margin: 0 auto 0 0; font-size: 1.75rem; }

.yards { margin: 0; }
.yards [role="tab"] { height: auto; padding-block: 0.3rem; }

/* This takes up the room that Go back needs, so the tabs and the other buttons stay put as it comes and goes. */
.tools { display: flex; flex: auto; justify-content: end; max-width: 28.5rem; }

main { padding: 0; }

/* This holds the stage and the panels. src/stage.css makes it two columns where the picture leaves room. */
.game { display: grid; align-items: start; gap: 0.75rem; grid-template-columns: minmax(0, 1fr); padding: 0; }

p { margin: 0; }

.chalkboard { background: #2f3d38; color: #fbf6e6; }

.panels { display: grid; gap: 0.75rem; }

.panel {
  display: grid;
  gap: 0.55rem;
  padding: 0.8rem 1rem 0.9rem;
  border: 1px solid var(--border);
  border-radius: 18px;
  background: var(--sheet);
}

.panel > header { display: flex; align-items: baseline; justify-content: space-between; gap: 1rem; }
.panel h2 { margin: 0; font: 700 1.3rem var(--font-heading); }

@media (max-width: 56rem) {
  .page { padding-inline: 0.6rem; }
  .page > header { justify-content: center; gap: 0.25rem 1rem; }
  h1 { flex-basis: 100%; margin: 0; font-size: 1.6rem; text-align: center; }
  .yards { gap: 0.75rem; }
  .yards [role="tab"] { font-size: min(0.9rem, 3.3vw); }
  .tools { flex-wrap: wrap; justify-content: center; }
  .tools button { padding-inline: 0.5rem; }

  /* With Go back, the four buttons only just fit a phone on one line. */
  .tools:has(> :nth-child(4)) button { gap: 0.25rem; padding-inline: 0.3rem; font-size: 0.875rem; }
}

@media (prefers-reduced-motion: reduce) {
  * { transition: none !important; animation: none !important; }
}
