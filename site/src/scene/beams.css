path { fill: none; }
.haze { stroke: #ff9d3c; stroke-width: 30; stroke-linecap: round; }
.halo { stroke: #ffb840; stroke-width: 11; }
.rays { stroke: #ffedb5; stroke-width: 2.1; }
.dust { stroke-width: 2.1; }
