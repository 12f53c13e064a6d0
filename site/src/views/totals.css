.equation { display: flex; flex-wrap: wrap; align-items: end; gap: 0.5rem 2rem; margin: 0 }
.equation dt { color: inherit; font-size: 0.8rem; opacity: 0.8 }

.equation dd {
  margin: 0;
  font: 1.9rem/1.2 var(--serif);
  font-variant-numeric: lining-nums tabular-nums;
}

.equation > div { min-width: 9.5rem }
.equation .final { position: relative; padding-left: 2.25rem }
.equation .final dd { font-weight: 700 }

.equation .at-home { font: 1.05rem/1.3 var(--font-sans) }

.equation .final dt + dd::before {
  content: "=";
  position: absolute;
  left: -0.25rem;
  font-weight: 400;
  opacity: 0.6;
}

.bill :global(td) { font-variant-numeric: tabular-nums }
.bill :global(tbody tr:last-child td) { border-top: 2px solid var(--foreground); font-weight: 700 }
.footnote { margin-top: 0.6rem; font-size: 0.85rem }

.effect { color: var(--muted-foreground); font-variant-numeric: tabular-nums; white-space: nowrap }
.effect.saves { color: var(--saves) }
.effect.costs { color: var(--costs) }

@media screen and (width < 40rem) {
  .equation { flex: 1 0 100%; justify-content: space-between; gap: 0.5rem }
  .equation > div { min-width: 0 }
  .equation dt { font-size: 0.72rem }
  .equation dd { font-size: 1.15rem }
  .equation .final { padding-left: 1rem }

  /* A home amount keeps room for two lines, so a slider that's being dragged holds still. */
  .equation:has(.at-home) { align-items: start }
  .equation:has(.at-home) > div { flex: 1 1 0; min-width: min-content }
  .equation:has(.at-home) :is(dt, dt + dd) { white-space: nowrap }
  .equation .at-home { min-height: 2lh; font-size: 0.85rem }
  .bill :global(:is(td, th)) { padding-inline: 0.25rem; font-size: 0.75rem; white-space: normal }
}
