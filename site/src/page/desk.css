.desk {
  display: flex;
  flex-direction: column;
  gap: 1rem;
  padding: 1.25rem;
  border: 1px solid var(--rule);
  border-radius: 1rem;
  background: var(--surface);
}

header { display: flex; align-items: center; gap: 0.8rem; }
header svg { flex: none; width: 3.25rem; border-radius: 50%; background: var(--wall); }
h2 { font: 600 1.3rem var(--font-comic); }
.place { margin: 0; font-size: 0.875rem; color: var(--soft); }

.turn { display: grid; gap: 0.75rem; }

footer { display: flex; gap: 0.6rem; margin-top: auto; }
footer button { min-height: 2.9rem; font-size: 1rem; }
footer button:not(.primary) { background: var(--surface); }
.onward { flex: 1; }

@media (width < 60rem) {
  footer { position: sticky; bottom: 0.6rem; }
  footer button { box-shadow: 0 0 0 0.4rem var(--surface); }
}
