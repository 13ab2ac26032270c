.sheet { --chart-height: 15rem; }

.sum { display: flex; justify-content: center; align-items: baseline; gap: clamp(0.2rem, 1.4vw, 1.1rem); }
.sum span { display: grid; justify-items: center; min-width: 2.75rem; color: var(--outcome, inherit); }
.sum b { font-size: clamp(1.3rem, 4vw, 2rem); line-height: 1.2; font-variant-numeric: tabular-nums; }
.sum small { color: var(--muted-foreground); }
.sum i { font-size: 1.3rem; font-style: normal; color: var(--muted-foreground); }
.sum .total { padding: 0.3rem 0.7rem; border-radius: var(--radius); background: var(--secondary); }

/* The slider's thumb lines up with the chart's cursor. */
input { width: auto; margin-inline: calc(3.4rem - 8px) calc(0.9rem - 8px); }
