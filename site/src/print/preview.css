@media screen {
  .preview {
    display: grid;
    grid-template-columns: 16rem minmax(0, 1fr);
    align-items: start;
    gap: 1.5rem;
    width: min(74rem, 100vw - 2rem);
    max-width: none;
  }

  .preview > * { margin: 0; }
  .guide { display: grid; gap: 1rem; }
  .guide > * { margin: 0; }
  .page { padding: 2%; border-radius: 0.25rem; background: white; }

  @variant narrow {
    .preview { grid-template-columns: minmax(0, 1fr); }
  }
}

@media print {
  .guide { display: none; }
  .preview, .page { width: auto; max-width: none; margin: 0; padding: 0; border: 0; }
}
