.strips { display: grid; grid-template-columns: fit-content(25%) minmax(0, 1fr); gap: 0 1.25rem; align-items: center; padding-inline-end: 0.75rem; }
.strips .swatch { font-weight: 600; overflow-wrap: anywhere; }
svg { display: block; width: 100%; overflow: visible; }
.scale { grid-column: 2; }

text { font-size: 0.8rem; fill: var(--muted-foreground); text-anchor: middle; }
.grid { stroke: var(--border); }
rect { fill: var(--hue); fill-opacity: 0.14; stroke: var(--foreground); stroke-width: 1.5; pointer-events: none; }
.median { stroke: var(--foreground); stroke-width: 2; stroke-linecap: round; pointer-events: none; }
circle { fill: var(--hue); stroke: var(--card); }
