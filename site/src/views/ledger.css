.lost { color: var(--alarm) }

@media (max-width: 600px) {
  .panel :global(:is(td, th)) { padding-inline: 0.25rem; font-size: 0.75rem }
  .panel :global(th button) { gap: 0; margin: 0; padding-inline: 0; font-size: inherit }
}
