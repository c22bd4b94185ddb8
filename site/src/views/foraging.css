dl { display: grid; grid-template-columns: repeat(4, 1fr); gap: 0.4rem 0.75rem }
dt { color: var(--faint); font-size: 0.8rem; font-weight: 400 }
dd { color: var(--snow); font-size: 1.6rem; font-weight: 700; line-height: 2.2rem; white-space: nowrap }
dd small { font-size: 0.8rem; font-weight: 400; line-height: 1 }
.tunnels { color: var(--earth) }
.moss { color: var(--moss) }
.stored { color: var(--larder); font-weight: 600 }
.colony { color: var(--lemming) }

.perches { --token-size: 1.9rem; display: flex; align-items: center; gap: 0.3rem; height: 2.2rem }
.perch { width: var(--token-size); height: var(--token-size); border-radius: 50% }
.perch:not(:has(:global(svg))) { border: 2px dashed var(--bright-edge) }
.perch:last-child:not(:has(:global(svg))) { border-color: var(--alarm) }

.notice {
  --tone: var(--moss);
  display: flex;
  align-items: center;
  justify-content: space-between;
  gap: 0.6rem;
  min-height: 4.75rem;
  padding: 0.5rem 1rem;
  border: 1px solid color-mix(in srgb, var(--tone) 45%, transparent);
  border-radius: 12px;
  background: color-mix(in srgb, var(--tone) 11%, transparent);
}

.notice strong { color: var(--tone); font-size: 1.1rem }
.notice button { flex: none }
.tense, .grim { --tone: var(--alarm) }
.grim { background: #4a1d24; animation: jolt 0.4s }

.moves { display: grid; grid-auto-flow: column; grid-auto-columns: 1fr; gap: 0.6rem }
.moves button.risky { background: var(--alarm) }

@keyframes jolt { 20%, 60% { translate: -6px } 40%, 80% { translate: 6px } }

@media (max-width: 37.5em) { /* phone, up to 600px */
  section.panel.turn { gap: 0.5rem; padding-block: 0.6rem }
  section.panel.turn h2 { font-size: 1.4rem; line-height: 1.2 }
  header p { font-size: 0.8rem }
  dl { grid-template-columns: 1fr 1fr; row-gap: 0.15rem }
  dd { font-size: 1.35rem; line-height: 1.7rem }
  .perches { --token-size: 1.55rem; height: 1.7rem }
  .notice { min-height: 5.75rem; padding-inline: 0.7rem; font-size: 0.85rem; line-height: 1.3 }
  .notice strong { font-size: 1rem }
  .notice button.big, .moves button.big { padding-inline: 0.6rem; font-size: 0.9rem; line-height: 1.15; white-space: normal }
}

@media (width < 20em) { /* large font on a phone */
  dd small { display: block }
  .notice { flex-direction: column; align-items: stretch; justify-content: center }
  .moves { gap: 0.3rem }
}
