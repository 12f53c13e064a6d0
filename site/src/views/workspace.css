.workspace {
  display: grid;
  grid-template-columns: 23.5rem minmax(0, 1fr);
  align-items: start;
  gap: 1rem;
  padding: 1rem var(--gutter) 3rem;
}

.inputs, .results { display: grid; grid-template-columns: minmax(0, 1fr); gap: 1rem }

.pair {
  display: grid;
  grid-template-columns: repeat(auto-fit, minmax(min(26rem, 100%), 1fr));
  gap: 1rem;
}

/* In one column, the terms go last, so that the timeline comes straight after the basket. */
@media (width < 64rem) {
  .workspace { grid-template-columns: minmax(0, 1fr) }
  .inputs { display: contents }
  .school { order: 1 }
}

@media print {
  .workspace { display: none }
}
