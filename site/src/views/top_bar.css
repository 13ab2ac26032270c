header { display: flex; align-items: center; gap: 0.4rem; min-height: 3.75rem; }
header > svg { flex: none; }
h1 { margin: 0 1rem 0 0.2rem; font-size: 1.1rem; white-space: nowrap; }

.chooser { flex: 0 1 auto; min-width: 0; }
.chooser span { overflow: hidden; text-overflow: ellipsis; }
.end { margin-inline-start: auto; }

@media (max-width: 44rem) {
  h1 { position: absolute; clip-path: inset(50%); }
}
