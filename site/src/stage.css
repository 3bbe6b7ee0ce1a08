#stage { display: block; width: 100%; outline: none; user-select: none; }

.yard-school { --sky: #cfe9f2; --sun: #fff3bd; --hills: #b5d6b4; --leaves: #6ba26b; --ground: #a9cc86; --clearing: #d9d2bd; }
.yard-green { --sky: #a8dcf2; --sun: #ffe27a; --hills: #8fc58e; --leaves: #458a57; --ground: #86bd68; --clearing: #b7d98c; }
.yard-fair { --sky: #fbcf9a; --sun: #f58f5b; --hills: #dba067; --leaves: #bb5f32; --ground: #d3ae5c; --clearing: #edd59b; }
.yard-night { --sky: #1f2650; --sun: #f5efd2; --hills: #2b3866; --leaves: #1d3d4c; --ground: #35596a; --clearing: #c2b897; }

#stage :global(.player) { cursor: pointer; outline: none; }
#stage :global(.halo) { fill: transparent; transition: fill 120ms; }
#stage :global(.player:hover .halo) { fill: rgb(255 255 255 / 0.45); }
#stage :global(.player:focus-visible .halo) { fill: rgb(255 255 255 / 0.6); stroke: #2b2233; stroke-width: 2; }
#stage :global(.movable) { cursor: grab; touch-action: none; }
#stage :global(.player.picked .halo) { fill: #fff; stroke: #c2412d; stroke-width: 4; }
