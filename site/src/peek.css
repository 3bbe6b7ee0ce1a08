.eyelids { pointer-events: none; fill: #2b2233; }
.upper { translate: 0 -410px; }
.lower { translate: 0 380px; }
.upper, .lower { transition: translate 420ms ease-in-out; }
.shut .upper, .shut .lower { translate: 0 0; }

.seam, .darkness { opacity: 0; }
.shut .seam, .shut .darkness { opacity: 1; transition: opacity 200ms 330ms; }
.darkness path { fill: none; stroke: #e8d9c4; stroke-width: 5; stroke-linecap: round; }
.darkness text { fill: #e8d9c4; font: italic 34px var(--font-heading); text-anchor: middle; }

/* It's a little larger than Skip, which can shift as the words beside it wrap. */
.late-skip { position: fixed; z-index: 2; box-sizing: content-box; margin: -4px; padding: 4px; }
