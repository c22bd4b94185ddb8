.lost { color: var(--alarm) }
