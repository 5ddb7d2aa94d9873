/* The head, the bands and every row share these three columns. */
.figure {
  --name-width: clamp(17rem, 35cqw, 26rem);
  --gap-width: max(5.5rem, 1.4rem + var(--gap-characters) * 0.5rem);
  --row-height: 26px;
  --track-height: var(--row-height);
  container-type: inline-size;
  font-size: 0.84rem;
  print-color-adjust: exact;
}

.figure-head {
  position: sticky;
  top: 0;
  z-index: 2;
  display: grid;
  grid-template-columns: var(--name-width) 1fr var(--gap-width);
  align-items: end;
  padding-top: 0.75rem;
  background: var(--plate);
  border-bottom: 1px solid var(--hairline);
  border-radius: 10px 10px 0 0;
}

.figure-tools { display: flex; gap: 0.2rem; padding: 0 0.4rem 0.6rem }

.caption {
  display: flex;
  justify-content: space-between;
  align-items: baseline;
  padding: 0 0.9rem 0.2rem;
  font-weight: 600;
}

.caption small { font-weight: 400; color: var(--muted-foreground) }
.gap-caption { justify-content: end; gap: 0.3rem; padding-left: 0 }

.figure-body { position: relative; padding-block: 0.4rem }

.outline { border: 0; padding: 0; background: none; overflow: visible; font-size: inherit }

.outline :global(.tree-row) {
  --level: calc(var(--depth) * var(--squeeze));
  position: relative;
  box-sizing: border-box;
  height: var(--row-height);
  min-height: 0;
  padding-block: 0;
  padding-left: 0.4rem;
  padding-right: calc(100% - var(--name-width));
  border-radius: 0;
  color: inherit;
  background: none;
}

/* The tree indents its rows by --depth, which a deep tree scales down. */
.outline :global(.tree-row > *),
.outline :global(.tree-row)::before,
.outline :global(.tree-row)::after { --depth: var(--level) }

.outline :global(.tree-text) { min-width: 0 }
.row-name { display: block; overflow: hidden; text-overflow: ellipsis; white-space: nowrap }

.outline :global(.tree-row:hover) { background: color-mix(in srgb, var(--ink) 5%, transparent) }

.outline :global(.tree-row[aria-selected="true"]) {
  background: color-mix(in srgb, var(--primary-text) 15%, transparent);
}

.folded { margin-left: 0.5rem; color: var(--ghost) }

.row-gap {
  position: absolute;
  inset: 0 0.9rem 0 auto;
  white-space: nowrap;
  line-height: var(--row-height);
  font-variant-numeric: tabular-nums;
  color: var(--muted-foreground);
}

.row-gap .sure { color: var(--ghost); font-weight: 600 }

/* On a phone, each row has its name on one line and its drawing across the whole of the next. */
@media (width < 40rem) {
  .figure { --name-width: 0.75rem; --gap-width: 0.75rem; --row-height: 42px; --track-height: 20px }

  .figure-head {
    grid-template-columns: var(--name-width) minmax(0, 1fr) var(--gap-width);
    padding-top: 0.4rem;
  }

  .figure-head > :first-child { grid-column: 1 / -1 }
  .figure-head > :global(.axis) { grid-column: 2 }
  .figure-tools { padding-bottom: 0 }
  .gap-caption { display: none }

  .outline :global(.tree-row) {
    padding: 0 calc(1.4rem + var(--gap-characters) * 0.5rem) var(--track-height) 0.2rem;
  }

  .outline :global(.tree-row) { border-top: 1px solid var(--hairline) }
  .outline :global(.upright) { opacity: 0.45 }
  .row-gap { line-height: 22px }

  .row-name {
    position: relative;
    z-index: 1;
    text-shadow: 0 0 3px var(--plate), 0 0 3px var(--plate), 0 0 3px var(--plate);
  }
}
