/* Zoomable makes the board's own elements, so these rules need :global to reach them. */

/* The drawing is square, so the zoom buttons get a strip of their own where the board is longer. */
:global(#board) {
  display: grid;
  grid-template: minmax(0, 1fr) / minmax(0, 1fr);
}

:global(#board .zoomable-frame) { container-type: size }

:global(#board .zoomable-buttons) {
  position: static;
  flex-direction: row-reverse;
  margin: 0.25rem 0.5rem 0.5rem 0.25rem;
}

@container (orientation: landscape) {
  :global(#board) { grid-auto-flow: column }
  :global(#board .zoomable-buttons) { flex-direction: column-reverse }
}

/* Until the board is zoomed, only the button that zooms in shows. */
:global(#board button:is(:disabled, [aria-disabled="true"])) { opacity: 0 }

svg[role="img"] {
  display: block;
  width: 100%;
  height: 100%;
  user-select: none;
}

.camera { transition: scale 0.5s ease, translate 0.5s ease }

.grid-line {
  stroke: rgb(170 190 255 / 0.13);
  stroke-width: 1.5;
}

.grid-dot { fill: rgb(170 190 255 / 0.4) }

text {
  font: 700 29px var(--font-heading);
  text-anchor: middle;
  text-transform: uppercase;
  dominant-baseline: central;
}

.letter { fill: #fff6e0 }
.letter.on-plain-paper { fill: #5a2420 }
.letter.covered { opacity: 0 }
.scale text, .pearl text { fill: #2a1a3a }

.scale path {
  fill: var(--gold);
  stroke: #fff0b8;
  stroke-width: 3;
}

.glow { animation: shimmer 2.6s ease-in-out infinite alternate }
.pearl:nth-child(odd) .glow { animation-delay: -1.5s }
.gathered .glow { animation: burst 0.7s ease-out forwards }

@keyframes shimmer { from { opacity: 0.45 } }
@keyframes burst { to { opacity: 0; scale: 2.4 } }
