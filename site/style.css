@import "stet/look";

@palette { color: #2f5d62; gray: warm }

:root {
  --radius: 6px;
  --font-heading: "Iowan Old Style", "Palatino Linotype", Palatino, Charter, Georgia,
    "Liberation Serif", serif;

  --paper: light-dark(#f6f2ea, #191714);
  --plate: light-dark(#fffdf9, #211e1a);
  --ink: light-dark(#2b2620, #ece5d8);
  --line: light-dark(#665e52, #a39988);
  --hairline: light-dark(#e3dccd, #39342c);

  /* Rust always means missing history, and gold a find that a date rests on. */
  --ghost: light-dark(#b8431c, #f08a5d);
  --ghost-wash: color-mix(in srgb, var(--ghost) 20%, transparent);
  --ghost-hatch: repeating-linear-gradient(
    -55deg,
    var(--ghost) 0 2px,
    color-mix(in srgb, var(--ghost) 30%, var(--plate)) 2px 4.5px
  );
  --gold: light-dark(#e9b024, #f2c24b);
}

/* A row that's scrolled to stays clear of the figure's head, and of a phone's bottom sheet. */
html { scroll-padding-top: 7.5rem }

@media (width < 62rem) {
  html:has(.inspector) { scroll-padding-bottom: 42dvh }
}

html, body { background: var(--paper); color: var(--ink) }

.taxon-species { font-style: italic }
.taxon-group { font-weight: 600 }
.taxon-group.unnamed { font-weight: 400; color: var(--muted-foreground) }

.plate {
  background: var(--plate);
  border: 1px solid var(--hairline);
  border-radius: 10px;
}

dialog.wide { width: min(46rem, 100vw - 1.5rem); max-width: none }
dialog form { grid-template-columns: minmax(0, 1fr); max-width: none }
dialog footer .aside-button { margin-right: auto }

textarea.data {
  min-height: 7rem;
  max-height: 11rem;
  font: 0.82rem / 1.5 ui-monospace, Menlo, Consolas, monospace;
}

.problems {
  margin: 0;
  padding: 0.6rem 0.8rem;
  list-style: none;
  border-radius: var(--radius);
  background: color-mix(in srgb, var(--destructive) 9%, transparent);
  color: var(--destructive);
  font-size: 0.85rem;
}

.panel {
  display: grid;
  gap: 0.6rem;
  padding: 0.9rem 1.1rem 1rem;
  overflow-y: auto;
  font-size: 0.86rem;
}

.panel h3, .total h2 {
  font: 600 0.72rem var(--font-sans);
  letter-spacing: 0.08em;
  text-transform: uppercase;
  color: var(--muted-foreground);
}

.panel h3:not(:first-child) {
  padding-top: 0.75rem;
  margin-top: 0.15rem;
  border-top: 1px solid var(--hairline);
}

.panel .why { margin: 0; overflow-wrap: anywhere }
.panel .cards { display: grid; gap: 0.6rem; margin: 0; padding: 0; list-style: none }
