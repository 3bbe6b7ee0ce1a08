/* It's the angle that moves, so that children keep their distance all the way round. */
@property --angle { syntax: "<angle>"; inherits: false; initial-value: 0deg; }

.spot {
  --turn: var(--angle);
  transform: translate(var(--x), var(--y)) scale(1, var(--squash)) rotate(var(--turn))
    translateY(calc(-1 * var(--radius))) rotate(calc(-1 * var(--turn)))
    scale(var(--scale), calc(var(--scale) / var(--squash)));
  transition: --angle var(--pace, 350ms) ease-in-out;
}

/* Neighbors at the sides are one above the other, and need over twice the angle of those in front.
   These are the two waves that let the children be largest. */
.widened { --turn: calc(var(--angle) - 16deg * sin(2 * var(--angle)) + 3deg * sin(4 * var(--angle))); }

.look-ada { --shirt: #2f6fb5; --skin: #f6cfae; --hair: #b5502a; }
.look-ben { --shirt: #1f7f6c; --skin: #e9b98f; --hair: #4a3022; }
.look-cleo { --shirt: #b8641a; --skin: #9a623f; --hair: #261a17; }
.look-dev { --shirt: #6b4fae; --skin: #c58a5c; --hair: #1f1a1c; }
.look-elsa { --shirt: #b8407a; --skin: #fadcc4; --hair: #e3b54d; }
.look-femi { --shirt: #27799a; --skin: #7d4d33; --hair: #1c1414; }
.look-gus { --shirt: #4a5a8f; --skin: #f6cfae; --hair: #8a5a2b; }
.look-hana { --shirt: #56782a; --skin: #f1cba2; --hair: #221c22; }
.look-iris { --shirt: #8c4a9c; --skin: #b97b52; --hair: #3b2418; }
.keeper { --shirt: #fbf1dc; --skin: #eebf98; --hair: #6d3d22; }
.second-keeper, .second-keeper .keeper { --skin: #a36a45; --hair: #231917; }

.shadow { fill: rgb(30 30 20 / 0.18); }
.shirt { fill: var(--shirt); }
.skin { fill: var(--skin); }
.hair { fill: var(--hair); }
.hat { fill: #d8352a; }
.bib { fill: #fff; font-size: 19px; font-weight: 700; text-anchor: middle; letter-spacing: -0.04em; }

.legs, .arm, .cheeks, .eyes, .mouth, .band, .curls, .arch path {
  fill: none;
  stroke-linecap: round;
  stroke-linejoin: round;
}

.legs { stroke: #3d3440; stroke-width: 5; }
.arm { stroke: var(--skin); stroke-width: 5; transition: rotate 300ms; }
.cheeks { stroke: rgb(230 90 80 / 0.35); stroke-width: 5; }
.eyes { stroke: #2a1c18; stroke-width: 2.6; }
.mouth { stroke: #2a1c18; stroke-width: 1.3; }
.band { stroke: #ffe9a8; stroke-width: 3; stroke-linecap: butt; }
.curls { stroke: var(--hair); stroke-width: 11; stroke-dasharray: 0 7.2; }

.pose-sitting { scale: 0.72; opacity: 0.8; }
.pose-sitting .shadow { translate: 0 -8px; }
.pose-cheering { animation: jump 420ms ease-out infinite alternate; }
.pose-cheering .left { rotate: 80deg; transform-origin: -10px -33px; }
.pose-cheering .right { rotate: -80deg; transform-origin: 10px -33px; }
@keyframes jump { to { translate: 0 -7px; } }

.tag { pointer-events: none; }
.tag text { font-size: 11.5px; font-weight: 700; text-anchor: middle; }
.tag.caught rect { fill: var(--caught); }
.tag.caught text { fill: #fff; }
.tag.safe rect { fill: var(--safe); }
.tag.safe text { fill: var(--ink); }

.you { pointer-events: none; }
.you path { fill: #fff; stroke: #c2412d; stroke-width: 3; }
.you text { fill: #a3301e; font-size: 23px; font-weight: 700; text-anchor: middle; }

.arch { pointer-events: none; }
.arch path { stroke: var(--skin); stroke-width: 6.5; transition: d 160ms ease-in; }
