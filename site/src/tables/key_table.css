.reliances { margin: 0; padding: 0; list-style: none; text-align: left }
.reliances li { margin: 0 }
.reliances .muted { white-space: nowrap }
.reliances button { color: inherit; text-decoration-color: var(--hairline) }
