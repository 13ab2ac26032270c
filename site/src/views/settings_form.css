.film { display: grid; grid-template-columns: minmax(0, 1fr) minmax(0, 1fr) minmax(0, 1.3fr); gap: 0.75rem; align-items: end; }
.film input { width: 100%; }

.alert { margin: 0; }

.treatments { display: grid; gap: 0.4rem; }
.treatments small { color: var(--muted-foreground); }
.treatments .swatch { display: flex; align-items: center; gap: 0.25rem; }
.treatments input { flex: 1; min-width: 0; }
.treatments > button { justify-self: start; }
