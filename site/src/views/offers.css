.offers { --token-size: 2.3rem; display: grid; grid-template-columns: repeat(3, 1fr); align-items: stretch; gap: 0.25rem 0.6rem }
p { align-self: center; color: var(--faint); line-height: 1.25 }
.open p { color: var(--snow) }
b { color: var(--moss) }

.offer {
  justify-content: start;
  gap: 0.5rem;
  height: auto;
  min-height: 3.4rem;
  padding: 0.2rem 0.5rem;
  border: 2px solid var(--edge);
  background: var(--well);
  color: var(--snow);
  line-height: 1.15;
  text-align: start;
  white-space: normal;
  user-select: none;
}

/* An offer that can't be bought still has to be read. */
.offer:is(:disabled, .bought) { opacity: 1; color: var(--faint) }
.offer.bought { border-color: var(--lemming); color: var(--lemming) }
.open .offer { border-color: var(--moss); background: #24402f }
.open .offer:hover { filter: brightness(1.2) }
.open small { color: #d5e6c8 }
strong { display: flex; align-items: center; gap: 0.25rem; white-space: nowrap }
strong :global(svg) { width: 1em; height: 1em }
small { display: block; font-size: 0.75rem; font-weight: 400 }

@media (max-width: 37.5em) { /* phone, up to 600px */
  .offers { --token-size: 1.6rem; grid-template-columns: repeat(2, minmax(0, 1fr)); column-gap: 0.4rem }
  p { grid-column: 1 / -1; font-size: 0.75rem }
  .offer { gap: 0.3rem; min-height: 3.1rem; padding: 0.1rem 0.25rem; font-size: 0.8rem }
  small { font-size: 0.7rem }
}

@media (max-width: 23.375em) { /* small phone, up to 374px */
  .offers { --token-size: 1.4rem }
  p, .offer { font-size: 0.7rem }
}

/* This keeps the spring's preview on one line. */
@media (max-width: 21.1875em) { /* tiny phone, up to 339px */
  .open p { letter-spacing: -0.03em }
}

@media (width < 20em) { /* large font on a phone */
  .offers { grid-template-columns: minmax(0, 1fr) }
}
