text {
  text-anchor: middle;
  dominant-baseline: central;
}

.fork circle {
  fill: var(--night);
  stroke: #fff;
  stroke-width: 3;
}

.fork path {
  fill: none;
  stroke: currentColor;
  stroke-width: 4;
  stroke-linecap: round;
  stroke-linejoin: round;
}

.fork text {
  fill: currentColor;
  stroke: var(--night);
  stroke-width: 5;
  stroke-linejoin: round;
  paint-order: stroke;
  font: 600 17px var(--font-sans);
}

.vowel { color: #6fe3d0 }
.consonant { color: #ffb774 }

.ring {
  fill: none;
  stroke: #ff5fb0;
  stroke-width: 7;
  animation: throb 0.7s ease-in-out infinite alternate;
}

.pin {
  fill: var(--clash);
  stroke: #fff;
  stroke-width: 4;
}

.clash text {
  fill: #fff;
  font: 700 34px var(--font-heading);
  text-transform: uppercase;
}

.clash path {
  stroke: #fff;
  stroke-width: 2;
  opacity: 0.7;
}

@keyframes throb { to { scale: 1.12 } }

.route {
  fill: none;
  stroke: #ffe39a;
  stroke-width: 7;
  stroke-dasharray: 0 16.67;
  stroke-linecap: round;
}
