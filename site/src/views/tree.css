#tree-box { padding: 0 5.5rem 0.25rem 0.75rem; overflow: auto; }
@media screen { #tree-box { max-height: max(24rem, 100dvh - 19rem); } }

/* The shadow hides the names that scroll past in the box's padding. */
.scale { position: sticky; top: 0; display: block; width: 100%; background: var(--card); box-shadow: 5.5rem 0 var(--card); }

svg { overflow: visible; }
.large, .small { display: block; width: 100%; }
.small { margin-block: auto; }

.life, .fork { stroke: var(--hue); stroke-width: 2; stroke-linecap: round; }
.dot { fill: var(--hue); }
.mark { fill: none; stroke: var(--outcome); stroke-width: 2.2; stroke-linecap: round; stroke-linejoin: round; }
.open { stroke: var(--hue); stroke-width: 2; fill: var(--card); }
.open path { stroke-dasharray: 3 3; }

.small :is(.life, .fork, .mark) { stroke-width: 1.5; }
.small :is(.dot, .mark) { scale: 0.7; }

.grid { stroke: var(--border); }
.cursor { stroke: var(--foreground); stroke-dasharray: 2 4; opacity: 0.7; }

text { font-size: 0.8rem; fill: var(--muted-foreground); }
.large text { stroke: var(--card); stroke-width: 3; paint-order: stroke; }
.scale text, .above { text-anchor: middle; }

[role="button"] { cursor: pointer; outline: none; }
.halo { stroke: var(--hue); stroke-width: 16; stroke-linecap: round; opacity: 0; }
[role="button"]:hover .halo, [role="button"]:focus-visible .halo { opacity: 0.2; }
[role="button"]:focus-visible text { text-decoration: underline; }
[aria-current="true"] .halo { opacity: 0.25; }
[aria-current="true"] text { fill: var(--foreground); font-weight: 700; }
[aria-current="true"] .open circle { fill: var(--hue); }

@media (prefers-reduced-motion: no-preference) {
  [aria-current="true"] .open circle { animation: beat 1.4s ease-in-out 3; }
}
@keyframes beat { 50% { r: 7px; } }

.legend { display: flex; flex-wrap: wrap; gap: 0.25rem 1rem; margin: 0; padding: 0; list-style: none; }
.legend li { display: flex; align-items: center; gap: 0.3rem; margin: 0; font-size: 0.8rem; color: var(--muted-foreground); }
