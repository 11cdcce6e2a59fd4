#vault { position: relative; display: block; width: 100%; touch-action: none; user-select: none; }
.pier { fill: var(--stone); stroke: var(--stone-edge); stroke-width: 2.5; stroke-linejoin: round; }
.can-grab { cursor: grab; }
.holding { cursor: grabbing; }
