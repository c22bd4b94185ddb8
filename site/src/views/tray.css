.tray {
  --token-size: 3.4rem;
  display: flex;
  align-items: center;
  gap: 0.9rem;
  height: 6rem;
  padding-inline: 0.9rem;
  border-radius: 12px;
  background: var(--well);
}

p { color: var(--faint) }
.pouch { flex: none; height: 72%; transform-origin: 50% 20%; animation: shake 0.35s }

/* A long run overlaps in one row, so that the buttons below never move under the pointer. */
ol {
  flex: 1;
  display: grid;
  grid-auto-flow: column;
  grid-auto-columns: minmax(0, calc(var(--token-size) + 4px));
  margin: 0;
  padding: 0 calc(var(--token-size) * 0.7) 0 0;
  list-style: none;
}

li { position: relative; width: var(--token-size); margin: 0; border-radius: 50%; box-shadow: -2px 3px 6px #0008; animation: land 0.3s ease-out }
.crossed-out { filter: grayscale(0.6) brightness(0.6) }
.crossed-out::after { content: ""; position: absolute; inset: 46% 0; rotate: -45deg; background: var(--night) }
.returned > :global(svg) { opacity: 0.3 }

/* A mark stays above the tokens that overlap its own, and neighbors' marks keep apart. */
b { position: absolute; z-index: 1; top: -0.3rem; left: -0.15rem; padding: 0.1em 0.25em; border: 1px solid var(--night); border-radius: 1rem; background: var(--moss); color: var(--night); font-size: 0.85rem; line-height: 1 }
li:nth-child(even) b { top: auto; bottom: -0.3rem }
b :global(svg) { display: block; width: 1em; height: 1em; stroke-width: 3 }
.returned b { background: var(--snowdrift) }

@keyframes land { from { opacity: 0; transform: translate(-2rem, -1rem) rotate(-120deg) scale(0.5) } }
@keyframes shake { 30% { rotate: 9deg } 70% { rotate: -6deg } }

@media (max-width: 37.5em) { /* phone, up to 600px */
  .tray { --token-size: 2.6rem; gap: 0.5rem; height: 3.75rem; padding-inline: 0.5rem; font-size: 0.8rem; line-height: 1.25 }
  b { padding-inline: 0.15em; font-size: 0.7rem }
}

@media (width < 20em) { /* large font on a phone */
  .tray { --token-size: 2rem; height: 4.5rem }
  .pouch { display: none }
}
