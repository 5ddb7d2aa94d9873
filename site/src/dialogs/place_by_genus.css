/* Only the list scrolls, so that the totals and the buttons stay in sight. */
.proposals {
  max-height: clamp(6rem, 100dvh - 25rem, 26rem);
  margin: 0;
  padding: 0;
  overflow-y: auto;
  list-style: none;
  border-block: 1px solid var(--hairline);
}

li {
  display: grid;
  grid-template-columns: 11rem minmax(0, 1fr);
  align-items: start;
  gap: 0.1rem 0.75rem;
  margin: 0;
  padding: 0.45rem 0.25rem;
  overflow-wrap: anywhere;
}

li + li { border-top: 1px solid var(--hairline) }
label { display: flex; align-items: start; gap: 0.5rem }
p { margin: 0 }
.held { padding-left: 1.5rem }
.totals b { color: var(--ghost); font-variant-numeric: tabular-nums }

@media (width < 40rem) {
  li { grid-template-columns: minmax(0, 1fr) }
  li p { padding-left: 1.5rem }
}
