.home { display: block; font-size: 0.85em; font-variant-numeric: tabular-nums; font-weight: 400 }
.home-rate { margin-block: -0.6rem 0.9rem }
