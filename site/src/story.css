.story {
  display: grid;
  gap: 0.5rem;
}

.tools {
  display: flex;
  flex-wrap: wrap;
  justify-content: space-between;
}

.tools button { padding-inline: 0.5rem }

h3 {
  color: var(--muted-foreground);
  font: 600 0.75rem var(--font-sans);
  letter-spacing: 0.1em;
  text-transform: uppercase;
}

.story ol {
  display: flex;
  flex-wrap: wrap;
  gap: 0.35rem 0.15rem;
  margin: 0;
  padding: 0;
  list-style: none;
}

.story ol:empty { display: none }

/* The words are scraps of the same red paper as the dragon. */
.story li {
  margin: 0;
  padding: 0.15rem 0.9rem;
  clip-path: polygon(0.5rem 0, 100% 0, calc(100% - 0.5rem) 100%, 0 100%);
  background: var(--paper-back);
  color: #fff6e0;
  font: 700 1rem / 1.5 var(--font-heading);
}

/* A word's button fills its scrap, and has its focus ring inside, where that isn't cut off. */
.story li:has(button) { padding: 0 }

.played button {
  padding: 0.15rem 0.9rem;
  border-radius: 0;
  color: inherit;
  font: inherit;
  cursor: pointer;
}

.played button:is(:hover, :focus-visible) { background: var(--night) }

.played button:focus-visible {
  outline: 2px solid var(--gold);
  outline-offset: -2px;
}

.story .route li {
  background: var(--gold);
  color: #2a1a3a;
}
