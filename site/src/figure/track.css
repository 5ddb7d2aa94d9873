.track {
  position: absolute;
  inset: auto var(--gap-width) 0 var(--name-width);
  height: var(--track-height);
}

.mark { position: absolute; top: 50%; translate: 0 -50%; box-sizing: border-box }

.possible { height: 12px; background: var(--ghost-wash) }
.certain { height: 12px; min-width: 1px; background: var(--ghost-hatch) }
.line { height: 1px; background: var(--line); pointer-events: none }
.date { height: 8px; min-width: 1px; border-inline: 1px solid var(--line) }

.find {
  height: 7px;
  min-width: 5px;
  border-radius: 4px;
  background: var(--ink);
  box-shadow: 0 0 0 1px var(--plate);
}

.find.broad { height: 8px; background: var(--plate); border: 1.5px solid var(--ink) }
.find.aside { height: 8px; background: none; border: 1.5px dotted var(--line); box-shadow: none }

.find.key { z-index: 1 }

/* It stands above the find, whose bar may be no wider than it is. */
.diamond {
  position: absolute;
  top: calc(50% - 8.5px);
  left: 50%;
  box-sizing: border-box;
  width: 6px;
  height: 6px;
  translate: -50% -50%;
  rotate: 45deg;
  background: var(--gold);
  border: 1px solid light-dark(#6b4d00, #211e1a);
}

.upright {
  position: absolute;
  top: calc(100% - var(--row-height));
  bottom: 0;
  width: 1px;
  background: var(--line);
}

.elbow { bottom: calc(50% - 1px) }
.descent { top: 50% }

.legend {
  display: flex;
  flex-wrap: wrap;
  gap: 0.3rem 1.1rem;
  margin: 0;
  padding: 0.6rem 0.9rem;
  list-style: none;
  border-top: 1px solid var(--hairline);
  font-size: 0.76rem;
  color: var(--muted-foreground);
}

.legend li { display: flex; align-items: center; gap: 0.4rem; margin: 0 }
.swatch { position: relative; width: 1.4rem }
.swatch .mark { width: 100% }
.swatch .date { background: linear-gradient(var(--line), var(--line)) center / 100% 1px no-repeat }
