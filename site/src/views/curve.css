svg { overflow: visible; }
path { fill: none; stroke-width: 2.25; stroke-linejoin: round; vector-effect: non-scaling-stroke; }
g path { stroke: var(--hue); }
.dashed { stroke-dasharray: 4 4; }
circle { fill: var(--hue); stroke: var(--card); stroke-width: 1.5; }
.cursor { stroke: var(--muted-foreground); }

.sample { display: inline; margin-inline-end: 0.45em; stroke: currentColor; }
