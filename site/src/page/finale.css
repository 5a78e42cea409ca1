p, h2 { margin: 0; }

header { display: grid; justify-items: center; gap: 0.15rem; text-align: center; }
header svg { width: 6.5rem; margin-bottom: 0.5rem; }
.ending-whole { --paper: var(--eased); }
h2 { font: 600 1.6rem var(--font-comic); }

.laps, .aside { font-size: 0.875rem; color: var(--soft); }
.epilogue { font: 1.1rem/1.45 var(--font-comic); }
.row { margin-top: 0.5rem; }
.row button:not(.primary) { background: var(--rule); }
.row button { flex: 1; min-height: 2.9rem; }

@media (width < 60rem), (32rem <= height < 44rem) {
  header { grid-template-columns: auto 1fr; justify-items: start; gap: 0 0.7rem; text-align: start; }
  header svg { grid-row: span 2; align-self: center; width: 3rem; margin: 0; }
  h2 { font-size: 1.3rem; }
  .epilogue { font-size: 1rem; line-height: 1.35; }
  .row { margin-top: 0; }
  .row button { min-height: 2.75rem; }
}
