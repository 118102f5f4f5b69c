.album {
  width: min(43rem, 100vw - 1.5rem);
  max-width: none;
  scroll-padding-top: 4rem;
}

/* This stays in view, since a phone has no Escape key. */
header {
  position: sticky;
  top: -1.5rem;
  z-index: 1;
  margin: -0.5rem -0.5rem 0;
  padding: 0.5rem;
  background: inherit;
  display: flex;
  align-items: center;
  justify-content: space-between;
}

h2 {
  margin: 0;
  font-size: 1.6rem;
  outline: none;
}

section {
  display: grid;
  grid-template-columns: minmax(0, 1fr);
  gap: 0.5rem;
  margin-top: 1rem;
}

hgroup {
  display: flex;
  align-items: baseline;
  gap: 0.75rem;
}

hgroup > * { margin: 0 }
h3 { font-size: 1.2rem }

ul {
  display: grid;
  grid-template-columns: repeat(auto-fill, minmax(min(9rem, 45%), 1fr));
  gap: 0.75rem;
  margin: 0;
  padding: 0;
  list-style: none;
}

ul:empty { display: none }
li { margin: 0 }

.keepsake {
  display: grid;
  grid-template-columns: minmax(0, 1fr);
  gap: 0.15rem;
  width: 100%;
  border-radius: 0.6rem;
  text-align: center;
  white-space: normal;
}

.keepsake:hover b { color: var(--primary-text) }
b { font: 700 1rem var(--font-heading) }
small { color: var(--muted-foreground) }
