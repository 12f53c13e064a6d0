.sheet > :not(header) { margin-top: 1.4rem }
.sheet > :global(.side-by-side) { margin-top: 0 }
.sheet > :global(.leaving) { margin-top: 0.5rem }
.sheet > header { margin-bottom: 1.1rem }
.sheet > header p { margin-bottom: 0.9rem }
h2 { font-size: 1.6rem; overflow-wrap: anywhere }
h3 { margin-bottom: 0.35rem; font: 700 1.1rem var(--serif); break-after: avoid }
.sheet > section { break-inside: avoid }
.split { margin-bottom: 0.35rem; break-after: avoid }

.option-name {
  margin-bottom: 0.6rem;
  padding-bottom: 0.2rem;
  border-bottom: 2px solid var(--foreground);
  color: var(--primary-text);
  break-after: avoid;
}

.halves {
  display: grid;
  grid-template-columns: repeat(auto-fit, minmax(min(20rem, 100%), 1fr));
  gap: 1.4rem 2rem;
}

.sheet :global(:is(td, th)) { height: auto; padding-block: 0.3rem }
.course-table :global(tbody tr:nth-last-child(-n + 2) td) { font-weight: 700 }
.course-table :global(tbody tr:nth-last-child(2) td) { border-top: 2px solid var(--foreground) }

@media screen {
  .sheet {
    max-width: 58rem;
    margin: 1rem auto 3rem;
    padding: clamp(1rem, 4vw, 2.75rem);
    background: var(--sheet);
    box-shadow: 0 2px 14px #0002;
  }
}

@media screen and (width < 40rem) {
  .sheet :global(:is(td, th)) {
    min-width: 0;
    padding-inline: 0.25rem;
    font-size: 0.75rem;
    white-space: normal;
  }

  .sheet .course-table :global(td:nth-child(2)) { white-space: nowrap }
}

@media print {
  .sheet, .sheet :global(:is(td, th)) { font-size: 0.78rem }
  .sheet :global(:is(td, th)) { padding: 0.2rem 0.25rem }
  .sheet > :not(header) { margin-top: 1rem }

  /* Paper doesn't scroll, so a long word breaks, and a wide bill gets a row to itself. */
  h3, p, .course-table :global(td:first-child) { overflow-wrap: anywhere }
  .halves { display: flex; flex-wrap: wrap }
  .halves > section { flex: 1 1 20rem }
}
