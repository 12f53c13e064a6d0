h2 { font-size: 1.6rem }
h2 + p { margin-bottom: 0.9rem }
.side-by-side { overflow-wrap: anywhere }
.footnote { margin-block: 0.6rem 0.9rem; font-size: 0.85em }
.no-mark { margin-bottom: 0.5rem; color: var(--caution); font-weight: 700 }
.change { line-height: 1.2 }
.change + .change { margin-top: 0.2rem }

.mark {
  display: block;
  margin-top: 0.15rem;
  padding: 0.15rem 0.35rem;
  border: 1px solid var(--saves);
  border-radius: 6px;
  background: var(--saves-tint);
  color: var(--saves);
  font-size: 0.85em;
  font-weight: 700;
  text-align: center;
}

.column-warnings {
  display: flex;
  flex-wrap: wrap;
  gap: 0 1rem;
  margin-top: 0.5rem;
  padding: 0.5rem 0.85rem;
  border: 1px solid color-mix(in srgb, var(--caution) 40%, transparent);
  border-radius: 8px;
  background: var(--caution-tint);
  break-inside: avoid;
}

.column-warnings h3 { flex: 0 0 5.5rem; color: var(--caution); font: 700 1.1em var(--serif) }
.column-warnings > div { flex: 1 1 18rem; min-width: 0 }
.column-warnings :global(ul) { margin: 0 }

/* The columns share the width, whatever is in them, so that none runs off the paper. */
.options-table :global(table) { width: 100%; table-layout: fixed }
.options-table :global(:is(td, th, th *, .effect)) { white-space: normal }
.options-table :global(.effect) { display: inline-block }
.options-table :global(td) { font-variant-numeric: tabular-nums; vertical-align: top }
.options-table :global(th:not(:first-child)) { color: var(--foreground); font-weight: 700 }

/* A phone has no room for six columns, so each row is a block, with a name over each figure. */
@media screen and (width < 48rem) {
  .options-table :global(:is(table, tbody)) { display: block }
  .options-table :global(thead) { display: none }

  .options-table :global(tbody tr) {
    display: grid;
    grid-template-columns: repeat(auto-fill, minmax(6.5rem, 1fr));
    padding-block: 0.4rem;
    border-top: 1px solid var(--border);
  }

  .side-by-side .options-table :global(tbody td) {
    padding: 0.15rem 0.4rem 0.15rem 0;
    border: 0;
    font-size: 0.85rem;
    text-align: start;
  }

  .options-table :global(td:first-child) { grid-column: 1 / -1; font-weight: 700 }

  .options-table :global(td:not(:first-child)::before) {
    content: attr(data-label);
    display: block;
    color: var(--muted-foreground);
    font-size: 0.75rem;
  }
}
