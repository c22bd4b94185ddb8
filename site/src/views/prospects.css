p { padding: 0.6rem 0.85rem; border-radius: 10px; background: var(--well); text-align: center }
b { color: var(--moss) }
.lean b { color: var(--alarm) }
