section.sheet { grid-area: practice; grid-template-columns: minmax(0, 20rem) minmax(0, 1fr); gap: 0.5rem 1.5rem; align-items: center; margin-bottom: 1rem; padding: 0.75rem; }

.viewer { display: grid; gap: 0.25rem; }
.viewer input { width: 100%; margin: 0; }
svg { width: 100%; border-radius: var(--radius); background: radial-gradient(#0b1d18, #030706); }
text { font: 11px ui-monospace, "DejaVu Sans Mono", monospace; fill: #8fb8a8; }

.nucleus { fill: #b6ffe0; opacity: 0.9; }
.rounded { fill: #3fd6a4; fill-opacity: 0.6; stroke: #9dfbd3; stroke-width: 1.2; }
.debris { stroke: #ff8f9c; stroke-width: 5.5; stroke-linecap: round; opacity: 0.75; }
.ring { fill: none; stroke: #ffe28a; stroke-width: 1.6; stroke-dasharray: 5 3; }
.name { fill: #ffe28a; font-weight: 700; stroke: #030706; stroke-width: 3; paint-order: stroke; }

@media (prefers-reduced-motion: no-preference) {
  .specimen { transition: translate 90ms linear; }
}

.about { display: grid; gap: 0.6rem; justify-items: start; max-width: 34rem; }

/* Beside the keypad, the viewer makes way for the results. Above it, it has to stay put. */
@media (min-width: 58.01rem) {
  section.set-aside { display: none; }
}

@media (max-width: 36rem) {
  section.sheet { grid-template-columns: minmax(0, 1fr); margin-bottom: 0.6rem; }
  .about { order: -1; gap: 0.35rem; font-size: 0.875rem; }
  .about .muted { display: none; }
}
