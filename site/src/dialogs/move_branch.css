.offer { display: flex; flex: 1; justify-content: space-between; gap: 1rem }
.offer b { color: var(--ghost); font-variant-numeric: tabular-nums; white-space: nowrap }
.mover :global(input) { width: 100% }
.mover :global([role="listbox"]) { height: min(22rem, 45dvh); max-height: none; overflow-y: auto }
