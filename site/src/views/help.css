.help { display: grid; gap: 0.7rem; width: 38rem; max-width: calc(100vw - 1.5rem) }
.help > * { margin: 0 }
h2 { font-size: 1.7rem }
h3 { padding-top: 0.3rem; color: var(--lemming); font-size: 1.15rem }
p { color: #ccd8ea }
b { color: #fff }
.token-rule { display: flex; align-items: center; gap: 0.75rem }

@media (width < 20em) { /* large font on a phone */
  .help { padding-inline: 0.75rem }
}
