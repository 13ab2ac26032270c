select { width: auto; max-width: 12rem; }

.waiting h2 { font-size: 0.95rem; }
.waiting .row { --gap: 6px; }
.waiting button { max-width: 100%; font-weight: 400; }
.waiting button span { overflow: hidden; text-overflow: ellipsis; }
.waiting [aria-pressed="true"] { box-shadow: 0 0 0 1.5px var(--hue); }
