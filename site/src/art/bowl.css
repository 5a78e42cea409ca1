.whole { --glaze: var(--blue); }
