.tracks { display: grid; grid-template-columns: minmax(0, 1fr); gap: 0.3rem }

.hint {
  padding: 2rem 1rem;
  border: 1px dashed var(--input);
  border-radius: 8px;
  color: var(--muted-foreground);
  text-align: center;
}
