.lane { margin-inline: -0.6rem; padding: 0.3rem 0.6rem 0.4rem; border-radius: 8px }
.lane.selected { background: color-mix(in srgb, var(--primary) 9%, transparent) }

.controls { display: flex; flex-wrap: wrap; align-items: center; gap: 0.1rem 0.2rem }

.name {
  flex: 1 0 100%;
  min-width: 0;
  font-size: 0.875rem;
  font-weight: 700;
  text-align: start;
  overflow-wrap: anywhere;
}

[type="date"] { width: 8.4rem; height: 1.8rem; min-height: 0; padding: 0 0.4rem; font-size: 0.8rem }

/* The rail is dark for the days on which the student has the course. */
.slider {
  --held: var(--primary-text);
  --gone: color-mix(in srgb, var(--muted-foreground) 30%, transparent);
  --thumb: 1.5rem;
  background: linear-gradient(to right, var(--left) var(--at), var(--right) var(--at)) center / 100% 5px no-repeat;
}

.drop .slider { --left: var(--held); --right: var(--gone) }
.add .slider { --left: var(--gone); --right: var(--held) }

.range {
  display: block;
  width: calc(100% + var(--thumb));
  max-width: none;
  height: 2.25rem;
  margin: 0 calc(var(--thumb) / -2);
  padding: 0;
  appearance: none;
  background: none;
  cursor: grab;
}

/* A browser drops a whole rule that names another browser's thumb, so these can't be joined. */
.range::-webkit-slider-thumb {
  width: var(--thumb);
  height: var(--thumb);
  appearance: none;
  border: 6px solid var(--held);
  border-radius: 50%;
  background: var(--sheet);
  box-shadow: 0 1px 4px #0005;
}

.range::-moz-range-thumb {
  box-sizing: border-box;
  width: var(--thumb);
  height: var(--thumb);
  border: 6px solid var(--held);
  border-radius: 50%;
  background: var(--sheet);
}

@media (width < 40rem) {
  .name { flex-basis: 0 }
}
