@import "stet/look";

@palette { color: #c23a26; gray: warm }

:root {
  --font-heading: "Iowan Old Style", "Palatino Linotype", Palatino, Georgia, "Liberation Serif", serif;
  --paper-front: #e2492f;
  --paper-back: #b32a26;
  --gold: #f6c452;
  --dark-gold: #d99a32;
  --night: #141a3a;
  --clash: #cf1474;
  --desk: #f8f0e0;
  --vowel: #0b6e63;
  --consonant: #a04a08;
  --clash-text: #b80f66;
}

@media (prefers-color-scheme: dark) {
  :root {
    --desk: #100e0d;
    --vowel: #6fe3d0;
    --consonant: #ffb774;
    --clash-text: #ff86c3;
  }
}

h1, h2, h3 { font-family: var(--font-heading) }
.game :is(h1, h2, h3, p, [role="tablist"]):not(dialog *) { margin-block: 0 }

body { background: var(--desk) }

.game {
  display: grid;
  grid-template-rows: auto minmax(0, 1fr);
  gap: 0.75rem;
  height: 100dvh;
  min-height: 34rem;
  padding: 0.75rem 1.25rem 1.25rem;
}

.game > header {
  display: flex;
  flex-wrap: wrap;
  align-items: center;
  gap: 0 2rem;
}

.corner {
  display: flex;
  margin-left: auto;
}

h1 {
  font-size: 1.65rem;
  white-space: nowrap;
}

.table {
  display: grid;
  grid-template-columns: minmax(0, 1fr) 24rem;
  grid-template-rows: minmax(0, 1fr);
  gap: 1.25rem;
  height: 100%;
  margin: 0;
  padding: 0;
}

/* The sky is behind the board, and behind the examples in How to play. */
.night {
  position: relative;
  container-type: size;
  overflow: hidden;
  border-radius: 1rem;
  background: radial-gradient(circle at 50% 40%, #26336b, var(--night) 80%);
  color-scheme: dark;
}

.desk {
  display: flex;
  flex-direction: column;
  gap: 0.9rem;
  /* The padding leaves room for focus rings, which the scrolling would cut off. */
  margin: -4px;
  padding: 4px;
  overflow-y: auto;
}

/* On a phone the field comes straight under the board, so that both show above the keyboard. */
@media (max-width: 52rem) {
  .game {
    gap: 0.5rem;
    height: auto;
    padding: 0.5rem 0.75rem 1.5rem;
  }

  .game > header [role="tablist"] {
    order: 1;
    justify-content: space-between;
    width: 100%;
  }

  h1 { font-size: 1.35rem }

  .table {
    grid-template-columns: minmax(0, 1fr);
    grid-template-rows: none;
    gap: 0.6rem;
  }

  .table > .night { height: clamp(14rem, 100dvh - 10rem, min(100vw - 1.5rem, 34rem) + 2.75rem) }
  .desk { display: contents }
  .sheet-title, .score { order: -1 }
}

@media (prefers-reduced-motion: reduce) {
  *, ::before, ::after {
    animation: none !important;
    transition: none !important;
  }
}
