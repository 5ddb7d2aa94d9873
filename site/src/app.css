.page { max-width: 105rem; margin-inline: auto; padding: 0 1.5rem 2rem }

.masthead {
  display: flex;
  flex-wrap: wrap;
  justify-content: space-between;
  align-items: center;
  gap: 0.5rem 1.5rem;
  padding-block: 0.9rem;
}

.masthead h1 { font-size: 1.65rem; line-height: 1.2; letter-spacing: -0.01em }
.masthead p { margin: 0; color: var(--muted-foreground) }
.tools { display: flex; align-items: center; gap: 0.35rem }

main {
  display: grid;
  grid-template: "work aside" / minmax(0, 1fr) 19.5rem;
  align-items: start;
  gap: 1rem;
}

.work { grid-area: work; display: grid; grid-template-columns: minmax(0, 1fr); gap: 1rem }

aside {
  grid-area: aside;
  position: sticky;
  top: 0.75rem;
  display: flex;
  flex-direction: column;
  gap: 0.75rem;
  max-height: calc(100dvh - 1.5rem);
}

/* With no room at the side, the total goes on top and a selected branch opens along the bottom. */
@media (width < 62rem) {
  .page { padding-inline: 0.6rem }
  main { display: flex; flex-direction: column; align-items: stretch; gap: 0.75rem }
  aside, .work { display: contents }
  aside > :global(.guide) { order: 1 }
  .work > :global(.tables) { order: 2 }
  .page:has(:global(.inspector)) { padding-bottom: 42dvh }
}

@media (width < 40rem) {
  .masthead h1 { font-size: 1.4rem }
  .tools { flex: 1; min-width: 0 }
  .tools > :global(.study-menu) { flex: 1; min-width: 0 }
}

@media print {
  .tools, aside > :global(.panel) { display: none }
  main, .work { display: block }
  aside { position: static; margin-bottom: 1rem }
}
