svg {
  display: block;
  width: 100%;
  aspect-ratio: 1;
  border-radius: 0.6rem;
  background: radial-gradient(circle at 50% 40%, #26336b, var(--night) 80%);
}

polyline {
  fill: none;
  stroke: var(--paper-front);
  stroke-width: 44;
  stroke-linecap: round;
  stroke-linejoin: bevel;
}

.scale { fill: var(--gold) }
