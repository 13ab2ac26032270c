@import "stet/look";

@palette { color: #0b8560 }

:root {
  --radius: 10px;
  --font-size: 15px;
  /* The green of a fluorescent protein, for use on the dark keypad. */
  --glow: #5cf0ae;
}

[data-outcome="divided"] { --outcome: light-dark(#0b8560, #5cf0ae); }
[data-outcome="died"] { --outcome: light-dark(#c9304a, #ff8f9c); }
[data-outcome="left"] { --outcome: light-dark(#9a6200, #ffc86b); }
[data-outcome="reached_end"] { --outcome: light-dark(#4b6480, #a9c6ea); }

/* Each treatment has a color, from Okabe and Ito's set for color-blind readers. */
[data-hue="0"] { --hue: light-dark(#00906a, #3fd6a4); }
[data-hue="1"] { --hue: light-dark(#0072b2, #62b8f0); }
[data-hue="2"] { --hue: light-dark(#b8568f, #e896c6); }
[data-hue="3"] { --hue: light-dark(#d55e00, #ff9752); }
[data-hue="4"] { --hue: light-dark(#8f8500, #e6dc55); }
[data-hue="5"] { --hue: light-dark(#555f66, #bcc6cc); }

.swatch::before {
  content: "";
  display: inline-block;
  flex: none;
  width: 0.65em;
  height: 0.65em;
  margin-inline-end: 0.45em;
  border-radius: 50%;
  background: var(--hue);
}

html, body { background: var(--sidebar); }

.app { max-width: 96rem; margin-inline: auto; padding: 0 1.25rem 2rem; outline: none; }
.app > .alert { margin-block: 0 1rem; }

.app > main {
  display: grid;
  grid-template: "pad tabs" auto "pad practice" auto "pad panel" 1fr / 24rem minmax(0, 1fr);
  gap: 0 1.5rem;
  align-items: start;
}
.app > main > [role="tablist"] { grid-area: tabs; flex-wrap: wrap; row-gap: 0; margin-block: 0 1rem; }

.pad {
  grid-area: pad;
  display: grid;
  gap: 10px;
  padding: 1.1rem;
  border: 1px solid #1f302b;
  border-radius: 18px;
  background: #0d1614;
  color: var(--foreground);
}

.panel { grid-area: panel; margin: 0; padding: 0; display: grid; grid-template-columns: minmax(0, 1fr); gap: 1rem; }

.sheet { display: grid; grid-template-columns: minmax(0, 1fr); gap: 0.75rem; padding: 1rem 1.25rem; border: 1px solid var(--border); border-radius: 14px; background: var(--card); }
.sheet > header, .sheet > footer { display: flex; flex-wrap: wrap; align-items: center; gap: 0.5rem; }
.sheet > header > :first-child, .sheet > footer > :first-child { margin-inline-end: auto; }
.sheet h2 { margin: 0; font-size: 1.1rem; }
.sheet p { margin: 0; }
.sheet hgroup p, .sheet footer small { font-size: 0.85rem; color: var(--muted-foreground); }

/* A treatment's name takes more lines if it needs them, over a column or at the start of a row. */
.sheet th.numeric > span, .sheet td.wrap { white-space: normal; overflow-wrap: anywhere; }

/* The keypad stays in sight while the results scroll, if the window has room for all of it. */
@media (min-width: 58.01rem) and (min-height: 44rem) {
  .pad { position: sticky; top: 0.75rem; }
}

/* On a phone, or in a narrow window beside the viewer, the keypad comes first. */
@media (max-width: 58rem) {
  .app { padding-inline: 0.6rem; }
  .app > main { grid-template: "practice" "pad" "tabs" "panel" / minmax(0, 1fr); }
  .pad { margin-bottom: 0.75rem; padding: 0.85rem; }
  .sheet { padding-inline: 0.85rem; }
}
