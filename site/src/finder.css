.finder {
  display: grid;
  gap: 0.6rem;
}

.group {
  display: flex;
  flex-wrap: wrap;
  gap: 0.25rem;
}

h3 {
  width: 100%;
  color: var(--muted-foreground);
  font: 600 0.75rem var(--font-sans);
  letter-spacing: 0.1em;
  text-transform: uppercase;
}

/* Three short words fill a row, and a longer one takes the room that it needs. */
[role="option"] {
  display: flex;
  align-items: center;
  gap: 0.3rem;
  min-width: calc((100% - 0.5rem) / 3);
  padding: 0.2rem 0.3rem;
  border: 1px solid transparent;
  border-radius: 0.4rem;
  background: color-mix(in srgb, var(--card) 65%, transparent);
  font: 1rem var(--font-heading);
  cursor: pointer;
}

[role="option"]:hover, [aria-selected="true"] {
  border-color: var(--primary-text);
  background: var(--card);
}

svg {
  flex: none;
  width: 1.75rem;
  height: 1.75rem;
  fill: var(--foreground);
}

polyline {
  fill: none;
  stroke: var(--paper-front);
  stroke-width: 0.42;
  stroke-linecap: round;
  stroke-linejoin: round;
}

@media (forced-colors: active) {
  svg { fill: currentColor }
  polyline { stroke: currentColor }

  /* Left to itself, the browser would put a plate of the page's color behind the word. */
  [role="option"][aria-selected="true"] {
    forced-color-adjust: none;
    border-color: Highlight;
    background: Highlight;
    color: HighlightText;
  }
}
