.sheet-title {
  display: flex;
  align-items: center;
  justify-content: space-between;
}

h2 {
  font-size: 1.3rem;
  line-height: 1.1;
  text-align: center;
}

h2 small {
  margin-left: 0.3rem;
  color: var(--vowel);
  font: 600 0.85rem var(--font-sans);
  letter-spacing: 0;
  white-space: nowrap;
}

button:disabled { visibility: hidden }
