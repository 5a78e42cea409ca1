.cat, button { display: flex; align-items: center; gap: 0.6rem; font-size: 0.875rem; color: var(--soft); }
button { flex: none; width: auto; padding: 0; }
button span { text-decoration: underline; text-underline-offset: 0.2em; }
svg { width: 2.25rem; height: 2.25rem; }
p { margin: 0; line-height: 1.3; }
q { color: var(--text); }

@variant narrow {
  .cat, button { gap: 0.5rem; font-size: 0.8125rem; }
  button { min-height: 0; }
  svg { width: 2rem; height: 2rem; }
  p { line-height: 1.2; }
}
