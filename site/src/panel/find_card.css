li {
  display: grid;
  grid-template-columns: minmax(0, 1fr) auto;
  align-items: start;
  gap: 0.1rem 0.5rem;
}

li > :global(p) { grid-column: 1 / -1; margin: 0 }
div { overflow-wrap: anywhere }
small { display: block; color: var(--muted-foreground) }
