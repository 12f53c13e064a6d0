@import "stet/look";

/* This sheet has the page's frame. Each view's own styles are beside it, in src/views. */
@palette { color: #145a55; gray: warm }

:root {
  --radius: 8px;
  --serif: "Iowan Old Style", "Palatino Linotype", Palatino, Georgia, "Liberation Serif", serif;
  --desk: light-dark(#f4f1ea, #141615);
  --sheet: light-dark(#fff, #1e2120);
  --background: var(--sheet);
  --masthead: #11403d;
  --saves: light-dark(#146c43, #74d3a0);
  --saves-tint: light-dark(#e1f2e7, #1c3529);
  --costs: light-dark(#b02a24, #ff9c92);
  --costs-tint: light-dark(#fbe4e0, #442523);
  --caution: light-dark(#7d4a00, #f6c667);
  --caution-tint: light-dark(#fff2d3, #382d15);
  --gutter: max(1rem, (100% - 80rem) / 2, 2%);
}

html, body { background: var(--desk) }
h1, h2, h3, p { margin: 0 }
h1, h2 { font-family: var(--serif); letter-spacing: 0 }

.masthead { padding: 0.75rem var(--gutter) 1.25rem; background: var(--masthead); color: #fff }
.masthead h1 { display: flex; align-items: center; gap: 0.5rem; font-size: 1.15rem }

.bar, .headline {
  display: flex;
  flex-wrap: wrap;
  align-items: center;
  justify-content: space-between;
  gap: 0.75rem 2rem;
}

.headline { margin-top: 1rem }
.bar [role="tablist"] { margin-right: auto; border: 0; box-shadow: none }
.toolbar { display: flex; flex-wrap: wrap; gap: 0.25rem }
.bar .print { background: #f3d48a; color: #1c2a28; font-weight: 600 }

.who { flex: 1 1 14rem; min-width: 0 }
.who p { opacity: 0.8; overflow-wrap: anywhere }

.who input {
  width: min(100%, 23.5rem);
  margin-bottom: 0.2rem;
  padding: 0;
  border: 0;
  border-bottom: 1px dashed #fff6;
  border-radius: 0;
  background: none;
  color: inherit;
  font: 1.5rem var(--serif);
}

main, [role="tabpanel"] { margin: 0; padding: 0 }

.panel {
  padding: 1rem 1.25rem;
  border: 1px solid var(--border);
  border-radius: 12px;
  background: var(--sheet);
}

.panel > header {
  display: flex;
  flex-wrap: wrap;
  align-items: center;
  justify-content: space-between;
  gap: 0.5rem;
  margin-bottom: 0.5rem;
}

.panel h2 { font-size: 1.25rem }

.fields {
  display: grid;
  grid-template-columns: repeat(3, minmax(0, 1fr));
  align-items: start;
  gap: 0.75rem;
}

.fields .double { grid-column: span 2 }
.fields .field-error { grid-column: 1 / -1; order: 1 }

@media screen {
  :root:has(:modal) { overflow: hidden }
  .print-only { display: none }
}

@media print {
  html, body { background: none; color-scheme: light }

  /* Only the main part is printed, since a dialog or a notice would cover the warnings. */
  body :not(main, main *, :has(main)) { display: none !important }
}

@page { margin: 14mm }

@media (width < 40rem) {
  .panel { padding-inline: 0.85rem }
  .fields { grid-template-columns: repeat(2, minmax(0, 1fr)) }
}
