.rivals { display: flex; justify-content: space-between; align-items: center; gap: 0.5rem }

.rivals :global([role="tablist"]) {
  flex: 1;
  gap: 0.5rem;
  min-width: 0;
  margin: 0;
  padding: 0;
  overflow-x: auto;
  border: 0;
  box-shadow: none;
}

.rivals :global([role="tab"]) {
  flex: 0 1 17rem;
  min-width: 11rem;
  height: auto;
  margin: 0;
  padding: 0.5rem 0.75rem 0.6rem;
  border: 1px solid var(--hairline);
  border-radius: 8px;
  box-shadow: none;
}

.rivals :global([role="tab"][aria-selected="true"]) {
  background: var(--plate);
  border-color: var(--ink);
}

.rival { display: grid; flex: 1; gap: 0.1rem; min-width: 0; text-align: left; line-height: 1.3 }
.rival-name { overflow: hidden; text-overflow: ellipsis; white-space: nowrap; font-weight: 600 }
.rival-total { font-size: 0.8rem; font-weight: 400; font-variant-numeric: tabular-nums }

.meter { position: relative; height: 6px; margin-top: 0.15rem; print-color-adjust: exact }
.meter span { position: absolute; inset-block: 0; left: 0 }
.most { background: var(--ghost-wash) }
.least { background: var(--ghost-hatch) }

@media (prefers-reduced-motion: no-preference) {
  .meter span { transition: width 0.3s }
}
