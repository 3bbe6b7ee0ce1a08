.sky { fill: var(--sky); }
.sun { fill: var(--sun); }
.star { fill: #fff6d6; }
.hills { fill: var(--hills); }
.leaves { fill: var(--leaves); }
.ground { fill: var(--ground); }
.clearing { fill: var(--clearing); }
.trunk { stroke: #6b4a35; stroke-width: 8; }
.tuft { fill: none; stroke: var(--leaves); stroke-width: 2.5; stroke-linecap: round; opacity: 0.6; }
.string { fill: none; stroke: #6b4a35; stroke-width: 1.5; }
.flag-0 { fill: #ee7a55; }
.flag-1 { fill: #ffd166; }
.flag-2 { fill: #fff6e3; }
.glow { opacity: 0.2; }

.chalk-line {
  fill: none;
  stroke: #fff;
  stroke-width: 4;
  stroke-linecap: round;
  stroke-dasharray: 26 12 8 12;
  opacity: 0.75;
}
