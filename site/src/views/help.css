.help { width: min(48rem, 100vw - 1.5rem); max-width: none; }
header { display: flex; justify-content: space-between; align-items: center; }
h2 { margin: 0; }
.halves { display: grid; grid-template-columns: repeat(auto-fit, minmax(15rem, 1fr)); gap: 1rem 2.5rem; }

ol { display: grid; gap: 0.75rem; max-width: 40rem; margin-block: 0.5rem 1rem; padding-inline-start: 1.4rem; }
li::marker { color: var(--primary-text); font-weight: 700; }

section { --gap: 0.75rem; margin-block-start: 1.25rem; }
section p { margin: 0; }
