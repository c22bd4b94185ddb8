.masthead { display: flex; flex-wrap: wrap; align-items: center; gap: 0.4rem 2.5rem }
hgroup { flex: 1; gap: 0; min-width: min-content }
h1 { font-size: 1.9rem; line-height: 1.1; white-space: nowrap }
hgroup p { margin: 0; color: var(--faint); font-size: 0.85rem }

dl { display: flex; justify-content: space-between; gap: 1.5rem }
dt { color: var(--faint); font-size: 0.75rem }
dd { font-size: 1.15rem; font-weight: 700; line-height: 1.2 }
.score { color: var(--lemming) }
.buttons { display: flex; gap: 0.4rem }

@media (max-width: 63.75em) { /* tablet, up to 1020px */
  .masthead { column-gap: 0.5rem }
  dl { order: 1; gap: 0.5rem; width: 100% }
}

@media (max-width: 37.5em) { /* phone, up to 600px */
  h1 { font-size: 1.45rem }
  hgroup p { display: none }
  dd { font-size: 1rem }
}

@media (max-width: 23.375em) { /* small phone, up to 374px */
  h1 { font-size: 1.2rem }
  .buttons :global(button) { padding-inline: 0.45rem; font-size: 0.8rem }
}

@media (width < 20em) { /* large font on a phone */
  dl { flex-wrap: wrap; row-gap: 0 }
}
