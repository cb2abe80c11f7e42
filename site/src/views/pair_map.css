svg { display: block; width: 100%; margin: 0 auto; }
text { fill: var(--foreground); font-size: 11.5px; dominant-baseline: central; }
line { stroke: var(--muted-foreground); }
.name { font-size: 10.5px; font-weight: 700; text-anchor: middle; }
.across { text-anchor: end; }

.square rect { fill: var(--fill); stroke: var(--edge, none); }
.square text { fill: var(--ink); font-size: 10.5px; text-anchor: middle; cursor: default; }
.square:hover rect { stroke: var(--foreground); stroke-width: 2; }
