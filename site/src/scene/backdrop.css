.backdrop { position: absolute; inset: 0; will-change: transform; }
.rock { fill: var(--stone); }
.soil { fill: #2c2331; }
.roots { fill: none; stroke: #1f1924; stroke-width: 3; stroke-linecap: round; }
.fossil { fill: none; stroke: #4c445e; stroke-width: 2.5; stroke-linecap: round; }
.lining { fill: none; stroke-width: 96; stroke-linejoin: round; }
.mortar { stroke: #2b2539; stroke-width: 2; }
.wall { fill: none; stroke: var(--stone-edge); stroke-width: 2.5; stroke-linejoin: round; }
.timber { fill: #7a5238; }
.door { fill: #000; stroke: #c9bce0; stroke-width: 7; }
.rail { stroke: #3b3650; stroke-width: 2; }
.balusters { stroke: #322d45; stroke-width: 28; stroke-dasharray: 1.5 18.5; }
.grating { stroke: #5b5478; stroke-width: 4; stroke-dasharray: 3 3; }
