.entry {
  display: grid;
  grid-template-columns: minmax(0, 1fr);
  gap: 0.5rem;
}

.field {
  display: flex;
  gap: 0.5rem;
}

.field input {
  flex: 1;
  min-width: 0;
  height: 3rem;
  font: 700 1.35rem var(--font-heading);
  letter-spacing: 0.08em;
  text-transform: uppercase;
}

.field input::placeholder {
  font-weight: 400;
  letter-spacing: 0;
  text-transform: none;
}

.field button {
  height: 3rem;
  padding-inline: 1.25rem;
  font-size: 1rem;
}

.refused { animation: shake 0.3s }

@keyframes shake {
  25% { translate: -6px }
  75% { translate: 6px }
}

.legend, .tiles {
  display: flex;
  height: 2.9rem;
}

.legend {
  align-items: center;
  justify-content: space-evenly;
  border: 1px dashed var(--border);
  border-radius: 0.5rem;
  font-weight: 600;
}

.legend span {
  display: flex;
  align-items: center;
  gap: 0.35rem;
}

.vowel { color: var(--vowel) }
.consonant { color: var(--consonant) }

.tiles {
  gap: 3px;
  margin: 0;
  padding: 0;
  list-style: none;
}

.tiles li {
  display: flex;
  flex: 0 1 2.3rem;
  flex-direction: column;
  align-items: center;
  justify-content: center;
  min-width: 0;
  margin: 0;
  border: 1px solid var(--border);
  border-radius: 0.4rem;
  background: var(--card);
}

.tiles b { font: 700 1.15rem / 1.2 var(--font-heading) }

.tiles .on-pearl {
  border-radius: 1.2rem;
  background: radial-gradient(circle at 35% 25%, #fff, #b9c1ee);
  color: #2a1a3a;
}

.tiles .on-scale {
  background: var(--gold);
  color: #2a1a3a;
}

.tiles .offending {
  border-color: transparent;
  background: var(--clash);
  color: #fff;
}

.offending b { text-decoration: line-through 2px }
.unreached { opacity: 0.35 }

#advice { min-height: 3em }
.tone-plain { color: var(--muted-foreground) }
.tone-good, .tone-bad { font-weight: 600 }
.tone-good { color: var(--vowel) }
.tone-bad { color: var(--clash-text) }
