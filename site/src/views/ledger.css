.ledger { display: grid; gap: 0.9rem; margin: 0; padding: 0; list-style: none }
li { break-inside: avoid; overflow-wrap: anywhere }
h3 { font-size: 1rem }
small { display: block; color: var(--muted-foreground); font-size: 0.8rem; font-weight: 400 }

.day, .reason { display: flex; justify-content: space-between; gap: 1rem }

.day {
  margin-bottom: 0.35rem;
  padding-top: 0.6rem;
  border-top: 1px solid var(--border);
  font-size: 1rem;
  font-weight: 700;
}

.amount { text-align: end; white-space: nowrap }
.reason { padding: 0.25rem 0 0.25rem 0.75rem; border-left: 2px solid var(--border) }
