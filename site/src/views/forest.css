hgroup { display: flex; flex-wrap: wrap; align-items: baseline; gap: 0 0.75rem; }

.grove { display: grid; grid-template-columns: repeat(auto-fill, minmax(13.5rem, 1fr)); gap: 0.6rem; }

button {
  display: flex;
  flex-direction: column;
  align-items: stretch;
  justify-content: start;
  gap: 0.3rem;
  height: auto;
  padding: 0.5rem 1.1rem 0.7rem 0.7rem;
  border-radius: var(--radius);
  background: color-mix(in oklab, var(--hue) 6%, var(--card));
  overflow: hidden;
}
button:hover { background: color-mix(in oklab, var(--hue) 13%, var(--card)); }
button[aria-current="true"] { box-shadow: inset 0 0 0 1.5px var(--hue); }

.caption { display: flex; justify-content: space-between; align-items: baseline; font-size: 0.85rem; }
.caption small { color: var(--muted-foreground); }
