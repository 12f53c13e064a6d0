.terms { display: block; margin: 0; font-size: 0.85rem }

.terms > div {
  display: grid;
  grid-template-columns: 5.8rem minmax(0, 1fr);
  gap: 0.5rem;
  padding: 0.4rem 0;
  border-top: 1px solid var(--border);
  break-inside: avoid;
}

dt { color: var(--muted-foreground) }
dd { margin: 0; overflow-wrap: anywhere }
