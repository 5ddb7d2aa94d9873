.total { padding: 0.9rem 1.1rem 1rem }

p { margin: 0 }

.amount strong {
  font: 700 2.3rem / 1.25 var(--font-heading);
  font-variant-numeric: lining-nums;
  color: var(--ghost);
  overflow-wrap: anywhere;
}

.amount span { white-space: nowrap }
.change, .pieces { font-size: 0.82rem; color: var(--muted-foreground) }
.pieces { margin-top: 0.4rem; color: var(--ink); font-weight: 600 }
button { margin-top: 0.5rem }

@media print {
  button { display: none }
}
