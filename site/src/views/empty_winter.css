.question { display: grid; gap: 0.75rem }
.question > * { margin: 0 }
footer { display: flex; flex-wrap: wrap; gap: 0.6rem }
footer button.big { flex: 1; padding-inline: 0.6rem }
