.chart { padding: 0.4rem 0 0 2rem; font-size: 0.72rem }
.chart > svg { display: block; width: 100%; overflow: visible }
.lemmings { height: 6.5rem; color: var(--lemming) }
.owls { height: 2rem; margin-top: 1.3rem; color: var(--owl) }
.large .lemmings { height: 13rem; margin-top: 0.75rem }
.large .owls { height: 3.5rem }

text { fill: currentColor; text-anchor: middle }
circle, rect { fill: currentColor }
line { stroke: currentColor; stroke-width: 2.5; stroke-linecap: round }
polygon { fill: currentColor; opacity: 0.14 }
.rule { stroke: var(--edge); stroke-width: 1 }
.level { fill: var(--faint); text-anchor: end }
.summer { stroke-width: 1.75; stroke-dasharray: 1 4 }
.disaster { color: var(--disaster) }
.count, .peak { display: none; fill: var(--snow); stroke: var(--panel); stroke-width: 4; paint-order: stroke; font-weight: 600 }
.large .count, .large .peak { display: inline }
.coming rect { fill: none; stroke: currentColor; stroke-dasharray: 3 2 }

.years { display: grid; grid-template-columns: repeat(10, 1fr); margin: 0.25rem 0 0; padding: 0; list-style: none; text-align: center }
.years li { position: relative; margin: 0 }
.years span { position: absolute; inset: 0 0 0 auto; display: flex; align-items: center; translate: 50%; color: var(--faint) }

figcaption { display: flex; flex-wrap: wrap; justify-content: center; gap: 0 0.6rem; margin: 0.4rem 0 0 -2rem; color: var(--faint); font-size: inherit }
figcaption span { display: flex; align-items: center; gap: 0.25rem }
figcaption [class*="key-"]::before { content: ""; width: 0.55rem; height: 0.55rem; border-radius: 50%; background: var(--lemming) }
figcaption span.key-owls::before { border-radius: 2px; background: var(--owl) }
figcaption span.key-disaster::before { background: var(--disaster) }

@media (width > 37.5em) { /* wider than a phone */
  .large { font-size: 0.85rem }
  .large figcaption { column-gap: 1.25rem }
}

@media (width < 20em) { /* large font on a phone */
  .chart { font-size: 0.55rem }
}
