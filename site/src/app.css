.page { max-width: 105rem; margin-inline: auto; padding: 0 1.5rem 2rem }
.masthead { padding-block: 1rem }
