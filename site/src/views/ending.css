section.panel.result { align-content: center; text-align: center }
.total { font-size: 1.1rem }
.total b { color: var(--lemming); font: 700 4rem / 1.1 var(--font-heading) }
.goal { color: var(--faint) }
.buttons { display: grid; grid-auto-flow: column; grid-auto-columns: 1fr; gap: 0.6rem }

@media (max-width: 23.375em) { /* small phone, up to 374px */
  .buttons button.big { padding-inline: 0.5rem }
}

@media (width < 20em) { /* large font on a phone */
  .buttons { grid-auto-flow: row }
}
