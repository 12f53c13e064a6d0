.standing {
  --tone: var(--saves);
  display: flex;
  gap: 0.75rem;
  padding: 0.85rem 1.25rem;
  border: 1px solid color-mix(in srgb, var(--tone) 40%, transparent);
  border-radius: 12px;
  background: var(--saves-tint);
  break-inside: avoid;
}

.standing.short { --tone: var(--caution); background: var(--caution-tint) }
.standing > :global(svg) { flex: none; width: 1.4rem; height: 1.4rem; color: var(--tone) }
.standing h2 { color: var(--tone); font-size: 1.1rem }
ul { margin: 0.25rem 0; padding: 0; list-style: none }
.leaving { break-inside: avoid }
