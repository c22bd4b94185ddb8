ul { display: grid; gap: 0.4rem; margin: 0; padding: 0 }
li { display: grid; grid-template-columns: auto 8.5rem 1fr minmax(2rem, auto); align-items: center; gap: 0.65rem; margin: 0; line-height: 1.15 }
small { display: block; font-size: 0.75rem }
b { font-size: 1.25rem; font-variant-numeric: tabular-nums; text-align: end }
.gone { opacity: 0.5 }
.share { height: 0.5rem; border-radius: 1rem; background: var(--well) }
.share div { height: 100%; border-radius: inherit; background: var(--moss); transition: width 0.25s }
.cushion .share div { background: #58bd83 }
.tunnel .share div { background: var(--earth) }
.owl .share div { background: var(--owl) }
