// Paper-cut clouds that drift behind the grid.

pub view Clouds() {
  <Cloud class="high"/>
  <Cloud class="middle"/>
  <Cloud class="low"/>
}

view Cloud(...svg) {
  <svg viewBox="0 0 260 110" aria-hidden="true" ...>
    <path
      class="puff"
      d="M42,98A28,28 0 1 1 52,44 38,38 0 0 1 124,32 28,28 0 0 1 166,62C190,58 200,84 254,76 226,104 190,98 160,98Z"
    />
    <path d="M52,44A26,26 0 0 0 100,62 15,15 0 0 0 88,38 9,9 0 0 0 82,54"/>
    <path d="M166,62A20,20 0 0 1 130,76 11,11 0 0 1 140,57 6,6 0 0 1 144,68"/>
    <path d="M42,98A17,17 0 0 0 50,68 9,9 0 0 0 38,80"/>
  </svg>
}
