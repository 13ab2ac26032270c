label span { color: var(--foreground); font-weight: 600; }

.clues { margin: 0; padding: 0; list-style: none; font-size: 0.875rem; color: var(--muted-foreground); }
.clues:not(:has(li)) { display: none; }
.clues li { margin: 0; overflow-wrap: anywhere; }
q { color: var(--foreground); }
