.reliances { margin: 0; padding: 0.3rem 0; list-style: none }
.reliances li { margin: 0 }
.reliances .muted { white-space: nowrap }
.reliances button { color: inherit; text-decoration-color: var(--hairline) }
