.paper {
  --side: var(--paper-front);
  fill: var(--side);
  stroke: rgb(40 0 10 / 0.35);
  stroke-width: 1.5;
  stroke-linejoin: round;
  transition: fill 0.5s;
  animation: unroll 0.16s ease-out;
}

@keyframes unroll { from { scale: 0.3 1 } }

.back .paper { --side: var(--paper-back) }
.fins, .gold { fill: var(--gold) }
.back .fins, .dark-gold, .shaded-half .gold { fill: var(--dark-gold) }
.flipped { scale: 1 -1 }
.light { fill: var(--paper-front) }
.shade { fill: var(--paper-back) }

.fins { transition: opacity 0.5s }
.draft .fins, .draft .ribs { opacity: 0 }
.draft .paper { --side: #fbeed3 }
.draft.back .paper { --side: #e2cda6 }

.ribs {
  fill: none;
  stroke: rgb(255 220 150 / 0.45);
  stroke-width: 3;
  stroke-linecap: round;
  stroke-linejoin: round;
}

.head {
  filter: drop-shadow(0 0 4px rgb(10 5 25 / 0.7));
  transition: translate 0.16s ease-out, rotate 0.16s ease-out;
}

.cheek { fill: #f2603f }
.shaded-half .cheek { fill: #cf3a2c }
.brow { fill: #ff9466 }
.shaded-half .brow { fill: #e9573a }
.eye { fill: #fff8e6 }
.pupil { fill: #2a0f1c }

.whisker {
  fill: none;
  stroke: var(--gold);
  stroke-width: 2.5;
  stroke-linecap: round;
}

/* When the last pearl is gathered, a wave of gold runs from the tail to the head. */
.dancing .paper {
  animation: gild 3.2s ease-out 3;
  animation-delay: inherit;
}

@keyframes gild {
  7% { fill: var(--gold) }
  28% { fill: var(--side) }
}
