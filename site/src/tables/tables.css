.tables { --background: var(--plate); --row-background: var(--plate); padding: 0.4rem 1.1rem 1rem }

.listing {
  display: grid;
  grid-template-columns: minmax(0, 1fr);
  gap: 0.75rem;
  padding-top: 0.75rem;
}

.listing > :global(p) { margin: 0 }
