.chart { padding: 0.6rem 0.9rem 2.75rem 3.4rem; }
svg { overflow: visible; }
.chart > svg { display: block; width: 100%; height: var(--chart-height, auto); aspect-ratio: var(--chart-shape, auto); }

line { stroke: var(--border); }
text { font-size: 0.8rem; fill: var(--muted-foreground); text-anchor: middle; }
.up { text-anchor: end; }
