/* Its height is steady, so that the keys stay under the fingers from one cell to the next. */
.prompt { min-height: 4.9rem; }
h2 { margin: 0; font-size: 1.5rem; line-height: 1.25; font-weight: 500; }
p { margin: 0.2rem 0 0; color: var(--muted-foreground); overflow-wrap: anywhere; }
h2 b { color: var(--glow); font-weight: 700; }
p b { color: var(--foreground); font-size: 1.15em; }
h2.correcting b { color: var(--warning); overflow-wrap: anywhere; }
.row { --gap: 1.25rem; font-size: 0.875rem; }
