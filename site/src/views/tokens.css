svg { flex: none; display: block; width: var(--token-size, 2rem); max-width: none; height: var(--token-size, 2rem) }
