p, h2 { margin: 0; }

header { display: grid; justify-items: center; gap: 0.15rem; text-align: center; }
header svg { width: 6.5rem; margin-bottom: 0.5rem; }
.ending-whole { --glaze: var(--blue); --paper: var(--eased); }
h2 { font: 600 1.6rem var(--font-comic); }

.laps, .aside { font-size: 0.875rem; color: var(--soft); }
.epilogue { font: 1.1rem/1.45 var(--font-comic); }
.row { margin-top: 0.5rem; }
.row button:not(.primary) { background: var(--rule); }
.row button { flex: 1; min-height: 2.9rem; }
