@import "stet/look";

@palette { color: #0b8560 }

:root {
  --radius: 10px;
  --font-size: 15px;
  /* The green of a fluorescent protein, for use on the dark keypad. */
  --glow: #5cf0ae;
}

[data-fate="divided"] { --fate: light-dark(#0b8560, #5cf0ae); }
[data-fate="died"] { --fate: light-dark(#c9304a, #ff8f9c); }
[data-fate="left"] { --fate: light-dark(#9a6200, #ffc86b); }
[data-fate="reached_end"] { --fate: light-dark(#4b6480, #a9c6ea); }

/* Each treatment has a color, from Okabe and Ito's set for color-blind readers. */
[data-hue="0"] { --hue: light-dark(#00906a, #3fd6a4); }
[data-hue="1"] { --hue: light-dark(#0072b2, #62b8f0); }
[data-hue="2"] { --hue: light-dark(#b8568f, #e896c6); }
[data-hue="3"] { --hue: light-dark(#d55e00, #ff9752); }
[data-hue="4"] { --hue: light-dark(#8f8500, #e6dc55); }
[data-hue="5"] { --hue: light-dark(#555f66, #bcc6cc); }

.swatch::before {
  content: "";
  display: inline-block;
  flex: none;
  width: 0.65em;
  height: 0.65em;
  margin-inline-end: 0.45em;
  border-radius: 50%;
  background: var(--hue);
}

html, body { background: var(--sidebar); }

.app { max-width: 96rem; margin-inline: auto; padding: 0 1.25rem 2rem; outline: none; }
.app > .alert { margin-block: 0 1rem; }

.app > main { display: grid; grid-template-columns: 24rem minmax(0, 1fr); gap: 0 1.75rem; align-items: start; }

.pad {
  display: grid;
  gap: 10px;
  padding: 1.1rem;
  border: 1px solid #1f302b;
  border-radius: 18px;
  background: #0d1614;
  color: var(--foreground);
}

.panel { display: grid; grid-template-columns: minmax(0, 1fr); gap: 1rem; }

.sheet { display: grid; grid-template-columns: minmax(0, 1fr); gap: 0.75rem; padding: 1rem 1.25rem; border: 1px solid var(--border); border-radius: 14px; background: var(--card); }
.sheet > header, .sheet > footer { display: flex; flex-wrap: wrap; align-items: center; gap: 0.5rem; }
.sheet > header > :first-child, .sheet > footer > :first-child { margin-inline-end: auto; }
.sheet h2 { margin: 0; font-size: 1.1rem; }
.sheet p { margin: 0; }
.sheet hgroup p, .sheet footer small { font-size: 0.85rem; color: var(--muted-foreground); }
