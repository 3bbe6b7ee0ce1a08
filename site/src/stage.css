/* The stage is the picture, its controls and the forecast. */
.playground { overflow: hidden; border: 1px solid var(--border); border-radius: 18px; background: var(--sheet); }
.picture { position: relative; container-type: inline-size; max-width: var(--widest-picture); margin-inline: auto; }

.controls {
  display: flex;
  flex-wrap: wrap;
  align-items: center;
  justify-content: center;
  gap: 0.5rem 0.75rem;
  min-height: 5.75rem;
}

:global(.narration) { flex: 1 1 12rem; font: 1.3rem/1.25 var(--font-heading); }

/* How large the picture is. Every window gets just one of the three layouts below, and each says how tall
   the picture may be. --picture-shape is its width over its height, which app.stet takes from layout.stet. */
:global(.game) {
  --widest-picture: calc(var(--tallest-picture) * var(--picture-shape));

  /* The stage fits the picture and its two borders, but leaves room for the bench beside its shortcuts. */
  --room-for-bench: 31rem;
  --stage-width: max(var(--room-for-bench), var(--widest-picture) + 2px);
}

/* 1. In a large window, the stage sticks to the top, and the panels scroll beside it. */
@media (width > 56rem) and (height > 30rem) {
  :global(.game) {
    /* All of a stuck stage has to fit. This is for the gap above it, the controls, and a forecast of two lines. */
    --room-when-stuck: 10.75rem;
    --tallest-picture: calc(100dvh - var(--room-when-stuck));

    /* This is for the page's header and margins, the controls, and a forecast of one line. */
    --room-with-header: 13.75rem;
    --width-with-header: calc((100dvh - var(--room-with-header)) * var(--picture-shape));

    /* The header stays in sight too, unless that would make the stage narrower than this. */
    --small-stage: 36rem;
    --stage-column: max(var(--width-with-header), min(var(--stage-width), var(--small-stage)));
    --narrowest-panels: 23rem;

    grid-template-columns: minmax(0, var(--stage-column)) minmax(var(--narrowest-panels), 1fr);
    gap: 1.25rem;
  }

  .playground { position: sticky; top: 0.75rem; }
  .controls { justify-content: space-between; padding: 0.4rem 0.9rem; }

  /* With the forecast's list it's taller than the window, so the sky may scroll off to make room.
     That takes the top of the arch too, so it's only while the ring is being arranged. */
  @media (height <= 64rem) {
    .playground:has(:global(.bench)):has(:global(.forecast.with-list)) { top: -5rem; }
  }
}

/* 2. In a narrow window, the panels are under the stage. */
@media (width < 40rem), (width <= 56rem) and (height > 30rem) {
  :global(.game) {
    /* The picture leaves room for a line of controls, unless that would make it tiny. Even then it leaves
       a little, so that the forecast is a short scroll away. */
    --room-for-controls: 7rem;
    --tiny-picture: 19rem;
    --least-room: 3rem;
    --tallest-picture: max(100svh - var(--room-for-controls), min(var(--tiny-picture), 100svh - var(--least-room)));
  }

  .playground { justify-self: center; width: min(100%, var(--stage-width)); }
  .controls { padding: 0.5rem 0.4rem 0.75rem; }
}

/* 3. On a phone on its side, the controls and the forecast are beside the picture, and the panels are under. */
@media (width >= 40rem) and (height <= 30rem) {
  :global(.game) {
    --room-for-margins: 1rem;
    --tallest-picture: calc(100svh - var(--room-for-margins));
    --narrowest-controls: 19rem;
  }

  .playground { display: grid; grid-template: auto 1fr / minmax(0, var(--widest-picture)) minmax(var(--narrowest-controls), 1fr); }
  .picture { grid-row: span 2; align-self: start; width: 100%; }
  .controls { padding: 0.5rem 0.6rem 0.75rem; }
}

/* This lies over the empty middle of the ring, which is light in both color schemes. */
:global(.ring-center) {
  position: absolute;
  top: 61%;
  left: 50%;
  display: grid;
  grid-template-columns: minmax(0, 1fr);
  justify-items: center;
  gap: 1.2cqw;
  width: 42%;
  translate: -50% -50%;
  color: var(--ink);
  font-size: clamp(0.7rem, 2.3cqw, 1rem);
  line-height: 1.25;
  text-align: center;
  text-wrap: balance;
  pointer-events: none;
}

/* A ring that has been played has labels inside it, which need the room. */
.picture:has(:global(.tag)) :global(.ring-center) { width: 29%; }

:global(.ring-center button) { pointer-events: auto; }
:global(.ring-center .play) { white-space: nowrap; padding: 1.6cqw 4cqw; height: auto; border-radius: 99px; font-size: clamp(0.9rem, 2.9cqw, 1.3rem); }

#stage { display: block; width: 100%; outline: none; user-select: none; }

.yard-school { --sky: #cfe9f2; --sun: #fff3bd; --hills: #b5d6b4; --leaves: #6ba26b; --ground: #a9cc86; --clearing: #d9d2bd; }
.yard-green { --sky: #a8dcf2; --sun: #ffe27a; --hills: #8fc58e; --leaves: #458a57; --ground: #86bd68; --clearing: #b7d98c; }
.yard-fair { --sky: #fbcf9a; --sun: #f58f5b; --hills: #dba067; --leaves: #bb5f32; --ground: #d3ae5c; --clearing: #edd59b; }
.yard-night { --sky: #1f2650; --sun: #f5efd2; --hills: #2b3866; --leaves: #1d3d4c; --ground: #35596a; --clearing: #c2b897; }

#stage :global(.player) { cursor: pointer; outline: none; }
#stage :global(.halo) { fill: transparent; transition: fill 120ms; }
#stage :global(.player:hover .halo) { fill: rgb(255 255 255 / 0.45); }
#stage :global(.player:focus-visible .halo) { fill: rgb(255 255 255 / 0.6); stroke: #2b2233; stroke-width: 2; }
#stage :global(.movable) { cursor: grab; touch-action: none; }
#stage :global(.player.picked .halo) { fill: #fff; stroke: #c2412d; stroke-width: 4; }
