// Marks on the board that aren't part of the dragon: where it could go, and where it can't.
import ./geometry { Frame, placed, points_from_tail, square }
import ./grid { Corner, Heading }
import ./strip { Strip }

// The corner where the next letter lands, and the two ways that it could fold from there.
pub view Fork(strip: Strip, frame: Frame) {
  (left, right) = (strip.heading().turned(:left), strip.heading().turned(:right))

  // marks.css sizes the labels for the screen, and keeps them inside the frame.
  <g class="fork" transform={placed(strip.ahead())}>
    <Arrow class="vowel" heading={left}/>
    <Arrow class="consonant" heading={right}/>
    if not strip.faces_itself() { <circle r="9"/> }
    <g
      class="labels facing-{strip.heading().name}"
      style.--frame-side="{frame.side}"
      style.--frame-x="{frame.x - strip.ahead().x * square}px"
      style.--frame-y="{frame.y - strip.ahead().y * square}px"
    >
      <text class="vowel {left.name}">"vowel"</text>
      <text class="consonant {right.name}">"consonant"</text>
    </g>
  </g>
}

view Arrow(heading: Heading, ...path) {
  (x, y) = (heading.dx, heading.dy)

  <path transform="matrix({x} {y} {-y} {x} 0 0)" d="M18,0H74M64,-9 75,0 64,9" .../>
}

// A ring round the corner that's in the way, with the offending letter pinned to it.
pub view Clash(strip: Strip, letter: u8) {
  heading = strip.heading()

  <g class="clash" transform={placed(strip.ahead())}>
    <circle class="ring" r="42"/>
    <g transform="translate({46 * (heading.dx + heading.dy)} {46 * (heading.dy - heading.dx)})">
      <circle class="pin" r="27"/>
      <text>"{Char(letter)}"</text>
      <path d="M-19,19 19,-19"/>
    </g>
  </g>
}

pub view Route(corners: [Corner]) {
  <polyline class="route" points={points_from_tail(corners)}/>
}
