@import "stet/look";

@palette { color: #c2412d; gray: warm }

:root {
  --radius: 10px;
  --font-size: 0.9375rem;
  --font-heading: "Iowan Old Style", "Palatino Linotype", Palatino, Georgia, "Liberation Serif", serif;
  --paper: light-dark(#f8f1e3, #12100e);
  --sheet: light-dark(#fffdf7, #1d1a17);
  --caught: #4b3577;
  --safe: #ffd04d;
  --ink: #2b2233;
}

html, body { background: var(--paper); }

.page { max-width: 78rem; margin: 0 auto; padding: 0.75rem 1.25rem 1.25rem; }
.page > header { display: flex; flex-wrap: wrap; align-items: center; justify-content: end; gap: 0.5rem 1.5rem; margin-bottom: 0.75rem; }
h1 { margin: 0 auto 0 0; font-size: 1.75rem; }

.yards { margin: 0; }
.yards [role="tab"] { height: auto; padding-block: 0.3rem; }

/* This takes up the room that Go back needs, so the tabs and the other buttons stay put as it comes and goes. */
.tools { display: flex; flex: auto; justify-content: end; max-width: 28.5rem; }

main { padding: 0; }

/* The picture is as wide as it can be while it, its controls and the forecast still fit the window's height.
   In a short window the header may scroll off, but the rest has to fit, since it sticks to the window. */
.game {
  --widest-picture: calc((100dvh - 10.75rem) * 760 / 640);
  --least-column: clamp(31rem, var(--widest-picture) + 2px, 36rem);
  display: grid;
  grid-template-columns: minmax(0, max(var(--least-column), (100dvh - 13.75rem) * 760 / 640)) minmax(23rem, 1fr);
  gap: 1.25rem;
  align-items: start;
  padding: 0;
}

.playground {
  position: sticky;
  top: 0.75rem;
  overflow: hidden;
  border: 1px solid var(--border);
  border-radius: 18px;
  background: var(--sheet);
}

/* With the forecast's list it's taller than the window, so the sky may scroll off to make room.
   That takes the top of the arch too, so it's only while the ring is being arranged. */
@media (max-height: 64rem) {
  .playground:has(.bench):has(.forecast.with-list) { top: -5rem; }
}

.controls {
  display: flex;
  flex-wrap: wrap;
  align-items: center;
  justify-content: space-between;
  gap: 0.5rem 0.75rem;
  min-height: 5.75rem;
  padding: 0.4rem 0.9rem;
}

.picture { position: relative; container-type: inline-size; max-width: var(--widest-picture); margin-inline: auto; }

/* This lies over the empty middle of the ring, which is light in both color schemes. */
.ring-center {
  position: absolute;
  top: 61%;
  left: 50%;
  display: grid;
  grid-template-columns: minmax(0, 1fr);
  justify-items: center;
  gap: 1.2cqw;
  width: 42%;
  translate: -50% -50%;
  color: var(--ink);
  font-size: clamp(0.7rem, 2.3cqw, 1rem);
  line-height: 1.25;
  text-align: center;
  text-wrap: balance;
  pointer-events: none;
}

/* A ring that has been played has labels inside it, which need the room. */
.picture:has(.tag) .ring-center { width: 29%; }

.ring-center button { pointer-events: auto; }
.ring-center .play { white-space: nowrap; padding: 1.6cqw 4cqw; height: auto; border-radius: 99px; font-size: clamp(0.9rem, 2.9cqw, 1.3rem); }

p { margin: 0; }
.narration { flex: 1 1 12rem; font: 1.3rem/1.25 var(--font-heading); }

.chalkboard { background: #2f3d38; color: #fbf6e6; }

.panels { display: grid; gap: 0.75rem; }

.panel {
  display: grid;
  gap: 0.55rem;
  padding: 0.8rem 1rem 0.9rem;
  border: 1px solid var(--border);
  border-radius: 18px;
  background: var(--sheet);
}

.panel > header { display: flex; align-items: baseline; justify-content: space-between; gap: 1rem; }
.panel h2 { margin: 0; font: 700 1.3rem var(--font-heading); }

@media (max-width: 56rem) {
  .page { padding-inline: 0.6rem; }
  .page > header { justify-content: center; gap: 0.25rem 1rem; }
  h1 { flex-basis: 100%; margin: 0; font-size: 1.6rem; text-align: center; }
  .yards { gap: 0.75rem; }
  .yards [role="tab"] { font-size: min(0.9rem, 3.3vw); }
  .tools { flex-wrap: wrap; justify-content: center; }
  .tools button { padding-inline: 0.5rem; }

  /* With Go back, the four buttons only just fit a phone on one line. */
  .tools:has(> :nth-child(4)) button { gap: 0.25rem; padding-inline: 0.3rem; font-size: 0.875rem; }
}

/* The picture is never taller than the window, and leaves room for its controls unless that would make it tiny. */
@media (max-width: 56rem), (max-height: 30rem) {
  .game {
    --widest-picture: calc(max(100svh - 7rem, min(100svh - 3rem, 19rem)) * 760 / 640);
    grid-template-columns: minmax(0, 1fr);
    gap: 0.75rem;
  }

  .playground { position: static; justify-self: center; width: min(100%, max(31rem, var(--widest-picture) + 2px)); }
  .controls { justify-content: center; padding: 0.5rem 0.4rem 0.75rem; }
}

/* On a phone on its side, there's room for the controls beside the picture. */
@media (min-width: 40rem) and (max-height: 30rem) {
  .game { --widest-picture: calc((100svh - 1rem) * 760 / 640); }
  .playground { display: grid; grid-template: auto 1fr / minmax(0, var(--widest-picture)) minmax(19rem, 1fr); width: 100%; }
  .picture { grid-row: span 2; align-self: start; width: 100%; }
  .controls { padding-inline: 0.6rem; }
}

@media (prefers-reduced-motion: reduce) {
  * { transition: none !important; animation: none !important; }
}
