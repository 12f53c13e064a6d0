.week {
  display: block;
  margin-top: 0.25rem;
  padding-left: 0.3rem;
  overflow: hidden;
  border-left: 1px solid var(--muted-foreground);
}

.week small { color: var(--muted-foreground); font-size: inherit }

.cell {
  display: block;
  margin-right: 2px;
  overflow: hidden;
  border-radius: 4px;
  background: var(--desk);
  line-height: 1.6rem;
  text-align: center;
}

.cell small { color: inherit; font-size: inherit; font-weight: 400 }
.cell.marked { background: var(--primary); color: var(--primary-foreground); font-weight: 700 }

.cell.short {
  background: var(--caution-tint);
  box-shadow: inset 0 0 0 1px;
  color: var(--caution);
  font-weight: 700;
}

/* A narrow band shows just its number. */
@container (width < 9.5rem) { .cell small { display: none } }
@container (width < 4rem) { .week small { font-size: 0.65rem } }
@container (width < 3.3rem) { .week small { display: none } }
@container (width < 2.2rem) { .cell { font-size: 0.55rem } }
@container (width < 1.4rem) { .week { padding-left: 1px; font-size: 0.6rem } }
