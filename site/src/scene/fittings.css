.rack { fill: #1c1727; stroke: var(--stone-edge); stroke-width: 1.5; }
.slot { fill: #110e19; }
.caption { fill: var(--faint-ink); font-size: 12px; text-anchor: middle; }
.bracket { fill: none; stroke: var(--brass); stroke-width: 2; }
.caps { stroke: var(--brass); stroke-width: 5; stroke-linecap: round; }
.pivot { fill: var(--brass); stroke: #2a1d0a; stroke-width: 1.5; }
.mirror .face { fill: #aab6cc; stroke: #171322; stroke-width: 1.5; }
.mirror .silver { stroke: #fff; stroke-width: 2.5; }
.pane .face { fill: #1b6f7dbb; stroke: var(--pane); stroke-width: 1.5; }
.pane .silver { stroke: #e4fdff; stroke-width: 2.5; stroke-dasharray: 5 5; }

.halo { fill: transparent; transition: fill 0.15s; }
.active .halo { fill: #ffffff1f; }
.mark { stroke: #fff; stroke-opacity: 0.6; stroke-width: 2; stroke-linecap: round; }
.stalk { stroke: #8a6a2f; stroke-width: 2; stroke-dasharray: 2 5; stroke-linecap: round; }
.handle circle { fill: #241a10; stroke: var(--brass); stroke-width: 4; }
.handle.active circle { fill: #fff; }

/* On a phone, there's no room for labels that are large enough to read. */
@container (width < 600px) { .caption { display: none; } }
