.swap { width: min(24rem, 100vw - 1.5rem) }

form {
  display: grid;
  grid-template-columns: minmax(0, 1fr);
  gap: 0.5rem;
}

label { font: 700 1.15rem var(--font-heading) }

input {
  height: 3rem;
  font: 700 1.35rem var(--font-heading);
  letter-spacing: 0.08em;
  text-transform: uppercase;
}

#swap-reason {
  min-height: 1.5em;
  margin: 0;
  color: var(--clash-text);
  font-weight: 600;
  overflow-wrap: anywhere;
}
