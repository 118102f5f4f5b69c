// Marks on the board that aren't part of the dragon: where it could go, and where it can't.
import ./geometry { placed, points_from_tail, square }
import ./grid { Corner, Heading }
import ./strip { Strip }

// The corner where the next letter lands, and the two ways that it could fold from there.
pub view Fork(strip: Strip) {
  <g class="fork" transform={placed(strip.ahead())}>
    <Branch heading={strip.heading().turned(:left)} kind="vowel"/>
    <Branch heading={strip.heading().turned(:right)} kind="consonant"/>
    if not strip.faces_itself() { <circle r="9"/> }
  </g>
}

view Branch(heading: Heading, kind: Literal) {
  (x, y) = (heading.dx, heading.dy)

  <g class={kind}>
    <path transform="matrix({x} {y} {-y} {x} 0 0)" d="M18,0H74M64,-9 75,0 64,9"/>
    // A label beside a sideways arrow would hide the corner that it points at, so it goes below.
    <text x={x * 62} y={if y == 0 { 24 } else { y * (square - 13) }}>
      {kind}
    </text>
  </g>
}

// A ring round the corner that's in the way, with the offending letter pinned to it.
pub view Clash(strip: Strip, letter: u8) {
  heading = strip.heading()

  <g class="clash" transform={placed(strip.ahead())}>
    <circle class="ring" r="42"/>
    <g transform="translate({46 * (heading.dx + heading.dy)} {46 * (heading.dy - heading.dx)})">
      <circle class="pin" r="27"/>
      <text>"{Char(letter)}"</text>
      <path d="M-19,19 19,-19"/>
    </g>
  </g>
}

pub view Route(corners: [Corner]) {
  <polyline class="route" points={points_from_tail(corners)}/>
}
