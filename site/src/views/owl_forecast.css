header p { font-size: 0.75rem }
dl { display: grid; grid-template-columns: 1fr 1fr; gap: 0.5rem }
dl > div { display: block; padding: 0.45rem 0.7rem; border-radius: 10px; background: var(--well) }
dt { float: left; color: var(--snow); line-height: 1.6rem }
b { display: block; color: var(--owl); font-size: 1.1rem; line-height: 1.6rem; text-align: end }
small { display: block; font-size: 0.75rem }

@media (width < 20em) { /* large font on a phone */
  dl { grid-template-columns: 1fr }
}
