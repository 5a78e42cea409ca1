p, h2 { margin: 0; }

header { display: grid; justify-items: center; gap: 0.15rem; text-align: center; }
header svg { width: 6.5rem; margin-bottom: 0.5rem; }
.ending-whole { --paper: var(--eased); }
h2 { font: 600 1.6rem var(--font-comic); }

.laps, .aside { font-size: 0.875rem; color: var(--soft); }
.epilogue { font: 1.1rem/1.45 var(--font-comic); }
.offers { display: grid; grid-template-columns: 1fr 1fr; gap: 0.5rem; margin-top: 0.5rem; }
.offers button { min-height: 2.9rem; }
.offers button:not(.primary) { background: var(--rule); }
.offers .primary { grid-column: span 2; }

@variant compact {
  header { grid-template-columns: auto 1fr; justify-items: start; gap: 0 0.7rem; text-align: start; }
  header svg { grid-row: span 2; align-self: center; width: 3rem; margin: 0; }
  h2 { font-size: 1.3rem; }
  .epilogue { font-size: 1rem; line-height: 1.35; }

  /* There's only room for one row of buttons, so their words wrap if they have to. */
  .offers { grid-template-columns: repeat(3, auto); gap: 0.35rem; margin-top: 0; }
  .offers button { min-height: 2.75rem; padding: 0 0.4rem; line-height: 1.15; white-space: normal; }
  .offers .primary { grid-column: auto; gap: 0.3rem; }
}
