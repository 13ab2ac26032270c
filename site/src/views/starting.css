.starting { display: flex; flex-wrap: wrap; gap: 6px; margin-top: 0.25rem; padding-top: 0.75rem; border-top: 1px solid #1f302b; }
h3 { flex: 1 0 100%; margin: 0; font-size: 0.85rem; font-weight: 500; color: var(--muted-foreground); }
button { max-width: 100%; }
button span { overflow: hidden; text-overflow: ellipsis; }

.due h3 { color: var(--glow); font-weight: 700; }
.due button { box-shadow: 0 0 0 1.5px var(--hue); }
