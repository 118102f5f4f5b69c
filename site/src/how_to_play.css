.how-to-play { width: min(52rem, 100vw - 1.5rem); max-width: none }

h2 {
  font-size: 1.6rem;
  outline: none;
}

h3 { font-size: 1.1rem }

.examples {
  display: grid;
  grid-template-columns: repeat(auto-fit, minmax(13rem, 1fr));
  gap: 1rem;
}

figure { margin: 0 }

figcaption {
  color: var(--foreground);
  font-size: 0.95rem;
}

.night {
  height: 13.5rem;
  margin-bottom: 0.5rem;
}
