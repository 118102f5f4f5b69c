.score {
  display: flex;
  margin: 0;
}

.score div {
  flex: 1;
  text-align: center;
}

.score div + div { border-left: 1px solid var(--border) }

dt {
  color: var(--muted-foreground);
  font-size: 0.75rem;
  font-weight: 600;
  letter-spacing: 0.1em;
  text-transform: uppercase;
}

dd {
  margin: 0;
  font: 700 2rem / 1.15 var(--font-heading);
}

dd small {
  color: var(--muted-foreground);
  font-size: 1rem;
  font-weight: 400;
}

.result {
  display: grid;
  gap: 0.6rem;
  padding: 1.25rem;
  border: 2px solid var(--gold);
  border-radius: 0.75rem;
  background: var(--card);
  font-size: 1rem;
  text-align: center;
  outline: none;
  animation: arrive 0.4s ease-out;
}

.result h2 {
  color: var(--primary-text);
  font-size: 2rem;
}

.standing {
  color: var(--vowel);
  font-weight: 600;
}

.result .row { justify-content: center }

@keyframes arrive { from { opacity: 0; scale: 0.92 } }

@media (max-width: 52rem) {
  dd { font-size: 1.4rem }
}
