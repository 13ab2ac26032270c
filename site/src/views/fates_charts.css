.pair { --chart-height: 13rem; display: grid; grid-template-columns: repeat(auto-fit, minmax(min(19rem, 100%), 1fr)); gap: 0.5rem; }

.half { stroke: var(--muted-foreground); }

.key { display: flex; flex-wrap: wrap; justify-content: center; gap: 0.25rem 1rem; margin: 0; padding: 0; list-style: none; }
.key li { margin: 0; overflow-wrap: anywhere; }
.key .muted { flex-basis: 100%; font-size: 0.85rem; text-align: center; }
