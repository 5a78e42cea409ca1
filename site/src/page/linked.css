.doorstep {
  display: grid;
  place-content: center;
  justify-items: center;
  gap: 1rem;
  min-height: 70svh;
  text-align: center;
}

svg { width: 7rem; stroke-width: 1.5; }
h2, p { max-width: 28rem; margin: 0; text-wrap: balance; }
h2 { font: 600 1.6rem/1.25 var(--font-comic); outline: none; }
p { color: var(--soft); }
button { min-height: 2.9rem; padding-inline: 1.5rem; font-size: 1rem; }
button:not(.primary) { background: var(--rule); }
