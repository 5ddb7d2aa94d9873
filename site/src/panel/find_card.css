li { display: flex; justify-content: space-between; align-items: start; gap: 0.5rem }
li > div { min-width: 0; overflow-wrap: anywhere }
li :global(small) { display: block; color: var(--muted-foreground) }
button { flex: none }
