.track-row {
  display: grid;
  grid-template-columns: 10.5rem minmax(0, 1fr);
  align-items: center;
  gap: 0.1rem 0.75rem;
}

.track-label { font-size: 0.8rem }
.track { position: relative; min-height: 1.6rem }

.band {
  position: absolute;
  top: 0;
  bottom: 0;
  container-type: inline-size;
  font-size: 0.78rem;
  white-space: nowrap;
}

@media (width < 40rem) {
  .track-row { grid-template-columns: minmax(0, 1fr) }
}
