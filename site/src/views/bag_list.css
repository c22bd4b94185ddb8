ul { display: grid; gap: 0.4rem; margin: 0; padding: 0 }
li { display: grid; grid-template-columns: auto 8.5rem 1fr minmax(2rem, auto); align-items: center; gap: 0.65rem; margin: 0; line-height: 1.15 }
small { display: block; font-size: 0.75rem }
b { font-size: 1.25rem; font-variant-numeric: tabular-nums; text-align: end }
.gone { opacity: 0.5 }
.share { height: 0.5rem; border-radius: 1rem; background: var(--well) }
.share div { height: 100%; border-radius: inherit; background: var(--moss); transition: width 0.25s }
.cushion .share div { background: var(--cushion) }
.tunnel .share div { background: var(--earth) }
.owl .share div { background: var(--owl) }
.cloudberry .share div { background: var(--cloudberry) }
.root .share div { background: var(--root) }
.larder .share div { background: var(--larder) }
.snowdrift .share div { background: var(--snowdrift) }

/* On a phone the counts make one row, or two with finds, which fit on the screen with the buttons. */
@media (max-width: 37.5em) { /* phone, up to 600px */
  ul { grid-template-columns: repeat(4, auto) }
  li { grid-template-columns: auto 1fr; gap: 0.2rem 0.4rem; font-size: 0.75rem }
  li > div { grid-area: 2 / span 2 }
  b { text-align: start }
  small, .share { display: none }
}

@media (width < 20em) { /* large font on a phone */
  ul { grid-template-columns: 1fr 1fr }
}
