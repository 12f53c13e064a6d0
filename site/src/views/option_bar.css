.option-bar {
  display: flex;
  flex-wrap: wrap;
  align-items: center;
  justify-content: space-between;
  gap: 0.5rem 1rem;
  padding: 1rem var(--gutter) 0;
}

/* A tab keeps room for its bill and its warning, so a slider that's being dragged holds still. */
.option-bar :global([role="tablist"]) {
  display: grid;
  flex: 1 1 44rem;
  grid-template-columns: repeat(4, minmax(0, 1fr));
  gap: 0.5rem;
  overflow: visible;
  border: 0;
  box-shadow: none;
}

.option-bar :global([role="tab"]) {
  display: grid;
  align-content: start;
  justify-content: stretch;
  height: auto;
  margin: 0;
  padding: 0.45rem 0.75rem;
  border: 1px solid var(--border);
  border-radius: 10px;
  background: var(--sheet);
  box-shadow: none;
  color: var(--foreground);
  text-align: start;
  white-space: normal;
}

.option-bar :global([role="tab"][aria-selected="true"]) {
  border-color: var(--primary-text);
  background: color-mix(in srgb, var(--primary) 9%, var(--sheet));
  box-shadow: inset 0 0 0 1px var(--primary-text);
}

.option { display: flex; flex-wrap: wrap; justify-content: space-between; gap: 0.1rem 0.5rem }
.name { font-weight: 700; overflow-wrap: anywhere }
.total { min-width: 5rem; font-variant-numeric: tabular-nums; white-space: nowrap }
small { display: flex; flex-basis: 100%; align-items: center; gap: 0.3rem; font-size: 0.78rem }
small.success { color: var(--saves) }
small.warning { color: var(--caution) }
.actions { display: flex; gap: 0.25rem }

@media (width < 48rem) {
  .option-bar :global([role="tablist"]) { grid-template-columns: repeat(2, minmax(0, 1fr)) }
}

@media (width < 30rem) {
  .name { flex-basis: 100% }
}

@media print {
  .option-bar { display: none }
}
