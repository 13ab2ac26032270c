button { touch-action: manipulation; }

.display { display: grid; grid-template-columns: 2.75rem 1fr 2.75rem; gap: 6px; }
.display button { height: auto; padding: 0; }

#frame {
  display: grid;
  grid-template-columns: 1fr auto 1fr;
  align-items: baseline;
  gap: 0.5rem;
  padding: 0.35rem 0.75rem;
  border-radius: var(--radius);
  background: #040807;
  box-shadow: inset 0 0 0 1px #1f302b;
}
#frame small { color: var(--muted-foreground); white-space: nowrap; }
#frame small:last-child { text-align: end; }
#frame strong { font: 600 2.1rem/1.3 ui-monospace, "DejaVu Sans Mono", monospace; color: #8fb8a8; }
#frame strong.typed { color: var(--glow); text-shadow: 0 0 14px #4be3a066; }

.keys { display: grid; grid-template-columns: 1fr 1.08fr; gap: 10px; margin: 0; padding: 0; border: 0; }
.digits, .outcomes { display: grid; grid-auto-rows: 3.5rem; gap: 6px; }
.digits { grid-template-columns: repeat(3, 1fr); }
.keys button { height: auto; min-width: 0; }
.keys button:active { translate: 0 1px; }
.digits button { padding: 0; font-size: 1.3rem; font-variant-numeric: tabular-nums; }
.zero { grid-column: span 2; }

.outcomes button {
  justify-content: start;
  gap: 0.45rem;
  padding: 0 0.6rem;
  border: 1px solid color-mix(in oklab, var(--outcome) 45%, transparent);
  background: color-mix(in oklab, var(--outcome) 14%, transparent);
  color: var(--outcome);
  font-weight: 600;
  line-height: 1.15;
  text-align: start;
  white-space: normal;
}
.outcomes button:hover { background: color-mix(in oklab, var(--outcome) 26%, transparent); }
.outcomes button span { flex: 1; }
.outcomes [data-outcome="divided"] { background: var(--outcome); color: #04140d; font-size: 1.1rem; }
.outcomes [data-outcome="divided"]:hover { background: color-mix(in oklab, var(--outcome) 80%, white); }
.outcomes :global(kbd) { border-color: transparent; background: none; box-shadow: none; color: inherit; }
@media (hover: none) { .outcomes :global(kbd) { display: none; } }

.last-press { display: flex; align-items: center; min-height: 2.75rem; }
.last-press p { flex: 1; margin: 0; font-size: 0.875rem; color: var(--muted-foreground); overflow-wrap: anywhere; }
.last-press p.refused { color: var(--warning); font-weight: 600; }
