.page { display: grid; gap: 0.9rem; max-width: 78rem; margin-inline: auto; padding: 0.9rem 1.25rem; outline: none }

main { display: grid; grid-template-columns: minmax(0, 1fr) 25rem; align-items: start; gap: 0.9rem }
.board { overflow: clip; border-radius: 14px; background: var(--panel) }
.finished { align-items: stretch }
.finished .picture, .finished .picture > :global(svg) { height: 100% }
.history { grid-column: 1 / -1 }
aside, .history { display: grid; grid-template-columns: minmax(0, 1fr); gap: 0.9rem }

/* A message lies over the picture, so that the buttons don't move under the pointer as it comes and
   goes. If a large font makes it the taller of the two, it takes more room and covers nothing else. */
.picture { display: grid; grid-template-columns: minmax(0, 1fr) }
.picture > :global(*) { grid-area: 1 / 1 }
.alert { position: sticky; top: 0; align-self: start; margin: 0.6rem 0.6rem 0 }

/* A phone's summer scrolls most of the picture away, so a message may then slide onto the heading. */
@media (width >= 20em) { /* all but a large font on a phone */
  .alert { margin-bottom: -2.5rem }
}

@media (max-width: 63.75em) { /* tablet, up to 1020px */
  main { grid-template-columns: minmax(0, 1fr) }
}

@media (max-width: 37.5em) { /* phone, up to 600px */
  .page { gap: 0.6rem; padding: 0.6rem }
}
