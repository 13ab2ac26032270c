.plot { --chart-shape: 1; display: grid; grid-template-columns: minmax(0, 27rem) auto; gap: 0.5rem 1.5rem; justify-content: center; align-items: center; }
ul { display: grid; gap: 0.4rem 1rem; margin: 0; padding: 0; list-style: none; }
li { margin: 0; }

.diagonal { stroke: var(--muted-foreground); stroke-dasharray: 4 4; }
circle { fill: var(--hue); fill-opacity: 0.8; stroke: var(--card); }

@media (max-width: 36rem) {
  .plot { grid-template-columns: minmax(0, 1fr); }
  ul { display: flex; flex-wrap: wrap; justify-content: center; }
}
