.narrator {
  display: grid;
  align-content: start;
  gap: 0.5rem;
  max-width: 44rem;
  min-height: 6rem;
  margin: 0 auto;
  text-align: center;
}

p { margin: 0; text-wrap: balance; }
.narration { font: 1.25rem/1.4 var(--font-comic); }
.closing { font-size: 0.875rem; color: var(--soft); }
.set-aside { font-size: 0.875rem; color: var(--eased); }

/* A phone has room for this only at the start of each lap. */
@variant phone {
  .narrator:not(.at-start) { display: none; }
}

@variant narrow {
  .narrator { flex: none; gap: 0.15rem; min-height: 0; margin-bottom: 0.4rem; }
  .narration { font-size: 0.95rem; line-height: 1.2; }
  .closing, .set-aside { font-size: 0.8125rem; line-height: 1.2; }
}

@variant sideways {
  .narrator { flex: initial; margin-bottom: 0; overflow-y: auto; }
}

/* There's room to spare when a mid-sized window has the desk beside the ring. */
@variant mid-beside {
  .narrator { gap: 0.5rem; }
  .narration { font-size: 1.05rem; line-height: 1.4; }
}
