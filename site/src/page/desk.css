.desk {
  display: flex;
  flex-direction: column;
  gap: 1rem;
  padding: 1.25rem;
  border: 1px solid var(--rule);
  border-radius: 1rem;
  background: var(--surface);
  outline: none;
}

header { display: flex; align-items: center; gap: 0.8rem; }
header svg { flex: none; width: 3.25rem; border-radius: 50%; background: var(--wall); }
h2 { font: 600 1.3rem var(--font-comic); }
.place { margin: 0; font-size: 0.875rem; color: var(--soft); }

/* On a screen that's too short for all of a turn, the turn scrolls and the buttons stay. */
.turn { display: grid; gap: 0.75rem; margin: -0.25rem; padding: 0.25rem; overflow-y: auto; }

footer { display: flex; gap: 0.6rem; margin-top: auto; }
footer button { min-height: 2.9rem; font-size: 1rem; }
footer button:not(.primary) { background: var(--rule); }
.onward { flex: 1; }
.below { display: none; }

/* In a narrow or a short window, the ring and all three choices have to share one screen. */
@variant compact {
  .desk { gap: 0.6rem; padding: 0.7rem 0.8rem 0; }
  .turn { gap: 0.5rem; }
  header svg { width: 2.25rem; }
  hgroup { gap: 0; }
  h2 { font-size: 1.05rem; }
  .place { font-size: 0.8125rem; }
  footer { padding: 0.4rem 0 0.6rem; background: var(--surface); }

  /* The buttons stay in reach, unless that could hide a choice. */
  .desk:not(.speaking) footer { position: sticky; bottom: 0; }
}

@variant narrow {
  .desk { flex: auto; min-height: 0; gap: 0.35rem; padding-top: 0.4rem; }
  h2, .place { line-height: 1.2; }
  .turn { gap: 0.35rem; }
  footer { padding: 0 0 0.5rem; }
  footer button { min-height: 2.75rem; }
}

/* The cue sits on the desk's lower edge, where it takes next to no room from the turn. */
@variant phone {
  .desk { position: relative; }
  footer { padding-bottom: 0.75rem; }

  .below {
    position: absolute;
    bottom: -0.25rem;
    display: flex;
    align-items: center;
    align-self: center;
    gap: 0.2rem;
    margin: 0;
    padding-inline: 0.5rem;
    border-radius: 0.5rem;
    background: var(--surface);
    font-size: 0.75rem;
    line-height: 0.875rem;
    white-space: nowrap;
    color: var(--soft);
  }
}
