header { display: flex; justify-content: space-between; align-items: start; gap: 0.5rem }
h2 { font-size: 1.25rem; font-weight: 400; overflow-wrap: anywhere }

.facts { display: grid; gap: 0.15rem; margin: 0 }
.facts div { display: flex; justify-content: space-between; gap: 1rem }
.facts dt { font-size: inherit; color: var(--muted-foreground) }
.facts dd { margin: 0; font-weight: 600; font-variant-numeric: tabular-nums }
.facts .missing { color: var(--ghost) }

.actions { display: flex; flex-wrap: wrap; gap: 0.25rem }
.actions > button { flex: 1; padding-inline: 0.4rem }

@media (width < 62rem) {
  .inspector {
    position: fixed;
    inset: auto 0 0;
    z-index: 3;
    max-height: 40dvh;
    border-radius: 14px 14px 0 0;
    box-shadow: 0 -4px 24px rgb(0 0 0 / 0.2);
  }
}
