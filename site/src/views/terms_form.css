.terms-dialog {
  width: min(42rem, 100vw - 1rem);
  max-width: none;
  padding-bottom: 0;
  scroll-padding-block: 6rem;
}

fieldset {
  display: grid;
  gap: 0.6rem;
  min-width: 0;
  margin: 0;
  padding: 0.6rem 0 0;
  border: 0;
  border-top: 1px solid var(--border);
}

legend {
  margin: 0;
  padding: 0 0.75rem 0 0;
  color: var(--primary-text);
  font: 700 1.05rem var(--serif);
}

small { color: var(--muted-foreground) }
fieldset > button, .remove { align-self: end; justify-self: start }
.scholarship { padding: 0.75rem; border-radius: 8px; background: var(--desk) }

footer {
  position: sticky;
  bottom: 0;
  order: 1;
  padding: 0.75rem 0;
  border-top: 1px solid var(--border);
  background: var(--popover);
}
