@import "stet/look";

@palette { color: #0b8560 }

:root {
  --radius: 10px;
  --font-size: 15px;
  /* The green of a fluorescent protein, for use on the dark keypad. */
  --glow: #5cf0ae;
}

[data-fate="divided"] { --fate: light-dark(#0b8560, #5cf0ae); }
[data-fate="died"] { --fate: light-dark(#c9304a, #ff8f9c); }
[data-fate="left"] { --fate: light-dark(#9a6200, #ffc86b); }
[data-fate="reached_end"] { --fate: light-dark(#4b6480, #a9c6ea); }

.app { max-width: 96rem; margin-inline: auto; padding: 0 1.25rem 2rem; outline: none; }
.app > header { display: flex; align-items: center; gap: 0.5rem; min-height: 3.75rem; }
.app > header h1 { margin: 0; font-size: 1.1rem; }

.app > main { display: grid; grid-template-columns: 24rem minmax(0, 1fr); gap: 0 1.75rem; align-items: start; }

.pad {
  display: grid;
  gap: 10px;
  padding: 1.1rem;
  border: 1px solid #1f302b;
  border-radius: 18px;
  background: #0d1614;
  color: var(--foreground);
}
