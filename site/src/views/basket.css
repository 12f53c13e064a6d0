.courses { margin: 0; padding: 0; list-style: none }

.course {
  display: flex;
  align-items: center;
  gap: 0.25rem;
  padding: 0.55rem 0;
  border-top: 1px solid var(--border);
}

.course > div { flex: 1; min-width: 0; padding-left: 0.45rem; overflow-wrap: anywhere }
.facts { color: var(--muted-foreground); font-size: 0.8rem }
.badge { margin: 0.15rem 0.25rem 0 0 }
.dropped .name { color: var(--muted-foreground); text-decoration: line-through }
.add { width: 100%; margin-top: 0.5rem }

/* An in-person course's tile is filled, and an online course's is only outlined. */
.credits {
  display: grid;
  flex: none;
  place-content: center;
  width: 2.4rem;
  height: 2.4rem;
  border: 1.5px solid var(--primary);
  border-radius: 8px;
  background: var(--primary);
  color: var(--primary-foreground);
  font-size: 1rem;
  font-weight: 700;
  line-height: 1;
  text-align: center;
}

.credits small { color: inherit; font-size: 0.62rem; font-weight: 400 }
.online .credits { background: none; color: var(--primary-text) }

.dropped .credits {
  border: 1.5px dashed var(--muted-foreground);
  background: none;
  color: var(--muted-foreground);
}
