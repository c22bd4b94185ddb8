.page { display: grid; gap: 0.9rem; max-width: 78rem; margin-inline: auto; padding: 0.9rem 1.25rem; outline: none }

main { display: grid; grid-template-columns: minmax(0, 1fr) 25rem; align-items: start; gap: 0.9rem }
.board { position: relative; overflow: hidden; border-radius: 14px; background: var(--panel) }
.finished { align-items: stretch }
.finished .board > :global(svg) { height: 100% }
.history { grid-column: 1 / -1 }
aside, .history { display: grid; grid-template-columns: minmax(0, 1fr); gap: 0.9rem }

/* This lies over the picture, so that the buttons don't move under the pointer when it goes. */
.alert { position: absolute; inset: 0.6rem 0.6rem auto }

@media (max-width: 63.75em) {
  main { grid-template-columns: minmax(0, 1fr) }
}

@media (max-width: 37.5em) {
  .page { gap: 0.6rem; padding: 0.6rem }
}
