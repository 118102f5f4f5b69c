.score {
  display: flex;
  margin: 0;
}

.score div {
  flex: 1;
  text-align: center;
}

.score div + div { border-left: 1px solid var(--border) }

dt {
  color: var(--muted-foreground);
  font-size: 0.75rem;
  font-weight: 600;
  letter-spacing: 0.1em;
  text-transform: uppercase;
}

dd {
  margin: 0;
  font: 700 2rem / 1.15 var(--font-heading);
}

dd small {
  color: var(--muted-foreground);
  font-size: 1rem;
  font-weight: 400;
}

.result {
  display: grid;
  gap: 0.6rem;
  padding: 1.25rem;
  border: 2px solid var(--gold);
  border-radius: 0.75rem;
  background: var(--card);
  font-size: 1rem;
  text-align: center;
  outline: none;
  animation: arrive 0.4s ease-out;
}

.result h2 {
  color: var(--primary-text);
  font-size: 2rem;
}

.result .row { justify-content: center }

@keyframes arrive { from { opacity: 0; scale: 0.92 } }

.story {
  display: grid;
  gap: 0.5rem;
}

.tools {
  display: flex;
  flex-wrap: wrap;
  justify-content: space-between;
}

.tools button { padding-inline: 0.5rem }

.story ol {
  display: flex;
  flex-wrap: wrap;
  gap: 0.35rem 0.15rem;
  margin: 0;
  padding: 0;
  list-style: none;
}

.story ol:empty { display: none }

/* The words are scraps of the same red paper as the dragon. */
.story li {
  margin: 0;
  padding: 0.15rem 0.9rem;
  clip-path: polygon(0.5rem 0, 100% 0, calc(100% - 0.5rem) 100%, 0 100%);
  background: var(--paper-back);
  color: #fff6e0;
  font: 700 1rem / 1.5 var(--font-heading);
}
