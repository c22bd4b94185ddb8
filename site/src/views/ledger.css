.lost { color: var(--alarm) }

/* The table would otherwise paint its own gray over the panel. */
.panel :global(tr) { --row-background: var(--panel) }
.panel :global(tbody tr:hover) { --row-background: var(--muted) }

@media (max-width: 63.75em) { /* tablet, up to 1020px */
  .panel :global(:is(td, th)) { padding-inline: 0.3rem }
}

/* At this width the table makes each year a card. It has two rows, with the moss in the second. */
@media (max-width: 48em) { /* small tablet, up to 768px */
  .panel :global(tbody tr) { display: grid; grid-template-columns: 3fr 5fr 4fr 4fr 7fr; align-items: start; gap: 0.3rem 0.5rem; padding-inline: 0 }
  .panel :global(tbody tr::before), .panel :global(tbody tr::after) { display: none }
  .panel :global(td) { display: block; min-width: 0; margin: 0; padding: 0; line-height: 1.25; text-align: start; white-space: normal }
  .panel :global(td:is(:nth-child(n + 4):nth-child(-n + 7), :nth-child(9))) { order: 10 }
  .panel :global(td::before) { position: static; display: block; float: none; width: auto; margin: 0; color: var(--faint); font-size: 0.75rem; font-weight: 400 }
  .panel :global(td:first-child) { color: var(--lemming) }
  .panel :global(td:first-child::before) { content: "Year" }
}

@media (width < 20em) { /* large font on a phone */
  .panel :global(tbody tr) { grid-template-columns: repeat(3, 1fr) }
  .panel :global(td:nth-child(n + 9)) { grid-column: span 2 }
}
