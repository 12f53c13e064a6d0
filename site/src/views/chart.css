.saves { --tone: var(--saves) }
.costs { --tone: var(--costs) }

/* Its height is reserved, so that a longer sentence doesn't move a slider that's being dragged. */
.verdict { min-height: 3.4rem }
.verdict.may-split { min-height: 6.3rem }
.verdict p { font-size: 1.15rem; overflow-wrap: anywhere }
.sentence { margin-right: 0.6rem }
.verdict .badge { vertical-align: 0.1rem }
.verdict strong { color: var(--tone, inherit) }
.verdict small { color: var(--muted-foreground); font-size: 0.875rem }

.chart {
  position: relative;
  height: 13.5rem;
  cursor: ew-resize;
  touch-action: pan-y;
  user-select: none;
}

.plot { position: absolute; inset: 3.1rem 0 1.4rem }
.zero { position: absolute; width: 100%; border-top: 1px solid var(--foreground) }

.column, .legend i {
  background-color: color-mix(in srgb, var(--tone, var(--caution)) var(--strength, 45%), var(--sheet));
}

.column {
  position: absolute;
  right: 2px;
  left: 0;
  min-height: 4px;
  transition: background-color 0.15s;
}

.column.current { --strength: 100% }

.short {
  background-image: repeating-linear-gradient(135deg, transparent 0 6px, color-mix(in srgb, var(--sheet) 60%, transparent) 6px 8px);
}

.column.saves { border-radius: 0 0 5px 5px }
.column.costs { border-radius: 5px 5px 0 0 }

.column span {
  position: absolute;
  bottom: calc(100% + 2px);
  left: 50%;
  translate: -50%;
  background: var(--sheet);
  color: var(--tone, inherit);
  font-weight: 700;
}

.column.saves span { top: calc(100% + 2px); bottom: auto }

/* The flag shifts by the same share of its own width as of the chart's, so it never sticks out. */
.cursor::before {
  content: "";
  position: absolute;
  inset: 0 auto 0 calc(var(--at) - 1px);
  border-left: 2px solid var(--foreground);
}

.cursor span {
  position: absolute;
  left: var(--at);
  translate: calc(-1 * var(--at));
  padding: 0.15rem 0.6rem;
  border-radius: 5px;
  background: var(--foreground);
  color: var(--sheet);
  font-size: 0.8rem;
  font-weight: 600;
  white-space: nowrap;
}

.legend { display: grid; gap: 0.3rem 0.75rem; color: var(--muted-foreground) }
.legend p:first-child { color: var(--foreground) }

.legend i {
  --strength: 80%;
  display: inline-block;
  width: 0.9rem;
  height: 0.9rem;
  margin-right: 0.4rem;
  border-radius: 3px;
  vertical-align: -0.15rem;
}

.legend .short { --tone: var(--muted-foreground) }

@container (width < 3.4rem) { .column span { font-size: 0.62rem } }
@container (width < 2.2rem) { .column:not(.current) span { display: none } }

@media (width >= 80rem) { .verdict.may-split { min-height: 4.7rem } }

@media (width < 40rem) {
  .verdict { min-height: 6rem }
  .verdict.may-split { min-height: 8.8rem }
  .verdict p { font-size: 1.05rem }
  .legend { display: flex; flex-wrap: wrap; font-size: 0.72rem }
  .legend p:first-child { display: none }
}

@media (width < 24rem) { .verdict { min-height: 7.3rem } }
@media (width < 22rem) { .verdict.may-split { min-height: 10.3rem } }
