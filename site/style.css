@import "stet/look";

/* This is --lemming, spelled out because the build works out the palette from it. */
@palette { color: #f4a93c; gray: cool }

/* The layout changes at these sizes of window. Every sheet gives them in em, so that they grow with
   the browser's font, and the pixels here are for the usual font of 16.

     tablet         up to 63.75em     1020px   The bag no longer fits beside the board.
     small tablet   up to 48em         768px   The data table turns its rows into cards.
     phone          up to 37.5em       600px   It's laid out to fit 375 by 667.
     small phone    up to 23.375em     374px   Any phone that's narrower than that.
     tiny phone     up to 21.1875em    339px   The narrowest phones, which are 320 wide.
     large font     below 20em         320px   A phone with a large font, where most things stack.
     short window   up to 52.625em     842px   A height too low for the whole picture and roomy panels.

   CHANGES in test/large_fonts.py lists the same widths in pixels, so change the two together. */

/* The game is set in the polar night, so it's dark whatever the device prefers. */
:root {
  color-scheme: dark;
  --night: #0b1424;
  --panel: #142138;
  --well: #0d182b;
  --raised: #223454;
  --edge: #2b3d5c;
  --bright-edge: #5a6f96;
  --snow: #edf3fb;
  --faint: #a3b4cf;
  --lemming: #f4a93c;
  --moss: #a5d66a;
  --earth: #dcb088;
  --owl: #c3b8ff;
  --cushion: #58bd83;
  --cloudberry: #ff9d4d;
  --root: #dc8fd0;
  --larder: #ffe08a;
  --snowdrift: #8fd0ff;
  --alarm: #ff8a7a;
  --disaster: #ff5d6c;
  --radius: 10px;
  --font-heading: "Iowan Old Style", "Palatino Linotype", Palatino, Georgia, "Liberation Serif", serif;
}

/* These bring the dialogs, the toasts and the table into line with the game's own colors. */
.dark {
  --background: var(--night);
  --foreground: var(--snow);
  --card: var(--panel);
  --popover: var(--panel);
  --secondary: var(--raised);
  --muted: var(--raised);
  --muted-foreground: var(--faint);
  --accent: var(--edge);
  --border: var(--edge);
}

html, body { background: var(--night); color: var(--snow) }
h1, h2, h3, p, dl, dd, figure { margin: 0 }
h2, h3 { font-family: var(--font-heading) }
small { color: var(--faint) }
button { touch-action: manipulation }

/* A dialog's heading takes the focus as it opens, but isn't a control. */
dialog h2 { outline: none }

.panel {
  display: grid;
  grid-template-columns: minmax(0, 1fr);
  align-content: start;
  gap: 0.75rem;
  padding: 1rem 1.25rem;
  border-radius: 14px;
  background: var(--panel);
  outline: none;
}

.panel > header {
  display: flex;
  flex-wrap: wrap;
  align-items: baseline;
  justify-content: space-between;
  gap: 0 1rem;
}

.panel > header p { color: var(--faint) }
.panel h2 { font-size: 1.2rem }
.panel.turn { gap: 1rem; padding-block: 1.25rem }
.panel.turn h2 { font-size: 1.7rem }

button.big {
  min-height: 3.1rem;
  padding-inline: 1.25rem;
  border: 1px solid #4a6088;
  background: var(--raised);
  color: var(--snow);
  font-size: 1rem;
  font-weight: 600;
}

button.primary { border-color: transparent; background: var(--lemming); color: #2a1800 }
button.big:hover:enabled { filter: brightness(1.12) }
button.big:is(:disabled, [aria-disabled="true"]) { opacity: 0.35 }

@media (max-width: 37.5em) { /* phone, up to 600px */
  .panel { padding-inline: 0.85rem }
}

@media (max-width: 37.5em), (max-height: 52.625em) { /* phone, or short window */
  .panel { gap: 0.5rem; padding-block: 0.75rem }
  .panel.turn { gap: 0.7rem; padding-block: 0.85rem }
}

@media (prefers-reduced-motion: reduce) {
  * { animation: none !important; transition: none !important }
}
