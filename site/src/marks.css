text {
  text-anchor: middle;
  dominant-baseline: central;
}

.fork circle {
  fill: var(--night);
  stroke: #fff;
  stroke-width: 3;
}

.fork path {
  fill: none;
  stroke: currentColor;
  stroke-width: 4;
  stroke-linecap: round;
  stroke-linejoin: round;
}

@property --frame-side { syntax: "<number>"; inherits: true; initial-value: 0 }
@property --board-side { syntax: "<length>"; inherits: true; initial-value: 0px }

/* A px here is one of the drawing's units, and the frame's side fills the board's shorter one. The
   tangent divides one length by another, to find how many units make 11.5 pixels on the screen. */
.labels {
  --board-side: calc(100cqmin * var(--zoom));
  --half: calc(var(--frame-side) * 0.5px);
  font: 600 17px var(--font-sans);
  font-size: max(17px, tan(atan2(11.5px, var(--board-side))) * var(--frame-side) * 1px);
  transition: --frame-side 0.5s ease;
  translate:
    clamp(var(--frame-x) - var(--half) + var(--west), 0px, var(--frame-x) + var(--half) - var(--east))
    clamp(var(--frame-y) - var(--half) + var(--tall), 0px, var(--frame-y) + var(--half) - var(--tall));
}

/* How far the two labels reach from the corner. Beside a sideways arrow, one would hide the corner
   that it points at, so they go above or below, away from the head. */
.facing-east, .facing-west { --west: 3em; --east: 3em; --tall: calc(78px + 1.2em) }
.facing-north, .facing-south { --tall: calc(14px + 1.2em) }
.facing-north { --west: calc(18px + 3.6em); --east: calc(18px + 6em); --ahead: -1 }
.facing-south { --west: calc(18px + 6em); --east: calc(18px + 3.6em); --ahead: 1 }

.north { translate: 0 calc(-78px - 0.55em) }
.south { translate: 0 calc(78px + 0.55em) }
.west { translate: -18px calc(var(--ahead) * (14px + 0.55em)); text-anchor: end }
.east { translate: 18px calc(var(--ahead) * (14px + 0.55em)); text-anchor: start }

.fork text {
  fill: currentColor;
  stroke: var(--night);
  stroke-width: 0.3em;
  stroke-linejoin: round;
  paint-order: stroke;
  font: inherit;
}

.vowel { color: #6fe3d0 }
.consonant { color: #ffb774 }

.ring {
  fill: none;
  stroke: #ff5fb0;
  stroke-width: 7;
  animation: throb 0.7s ease-in-out infinite alternate;
}

.pin {
  fill: var(--clash);
  stroke: #fff;
  stroke-width: 4;
}

.clash text {
  fill: #fff;
  font: 700 34px var(--font-heading);
  text-transform: uppercase;
}

.clash path {
  stroke: #fff;
  stroke-width: 2;
  opacity: 0.7;
}

@keyframes throb { to { scale: 1.12 } }

.route {
  fill: none;
  stroke: #ffe39a;
  stroke-width: 7;
  stroke-dasharray: 0 16.67;
  stroke-linecap: round;
}
