// The dragon's body, drawn from its strip. Each part is drawn facing east, and then turned.
import ./geometry { head_angle, outline, placed, square, turn_before }
import ./strip { Strip, first_heading, tail, turn_for }

const neck_length = 45

// The pieces past `played` are a draft's, and are drawn in plain paper.
pub view Body(strip: Strip, played: Size, is_dancing: Bool) {
  <g transform={placed(tail, heading: first_heading)}><Tail/></g>
  for i, fold in strip.folds key i {
    // Paper turns over at each fold, so the pieces show its two sides in turn.
    <g
      class="piece"
      class.draft={i >= played}
      class.back={i % 2 == 1}
      class.dancing={is_dancing}
      style.animation-delay="{i * 45}ms"
      transform={placed(fold.from, heading: fold.arriving)}
    >
      // The fins go on the outside of the last bend, where there's room for them.
      <path
        class="fins"
        class.flipped={turn_before(strip, i) == :left}
        d="M24,-42 50,-25 28,-25ZM46,-41 72,-25 50,-25Z"
      />
      <polygon class="paper" points={outline(turn_before(strip, i), turn_for(fold.letter))}/>
      <path class="ribs" d="M46,-12 54,0 46,12"/>
    </g>
  }
  <g
    class="neck"
    class.draft={strip.folds.size > played}
    class.back={strip.folds.size % 2 == 1}
    transform={placed(strip.head(), heading: strip.heading())}
  >
    <polygon
      class="paper"
      points={outline(turn_before(strip, strip.folds.size), none, length: neck_length)}
    />
  </g>
}

view Tail() {
  <path class="gold" d="M-8,0-34,-44-40,-16-78,-26-58,0Z"/>
  <path class="dark-gold" d="M-8,0-34,44-40,16-78,26-58,0Z"/>
  <path class="light" d="M1,-26-44,0 1,0Z"/>
  <path class="shade" d="M1,26-44,0 1,0Z"/>
}

pub view Head(strip: Strip) {
  corner = strip.head()

  <g
    class="head"
    style.translate="{corner.x * square}px {corner.y * square}px"
    style.rotate="{head_angle(strip)}deg"
  >
    <g class="face">
      <g class="lit-half"><HalfFace/></g>
      <g class="shaded-half" transform="scale(1 -1)"><HalfFace/></g>
    </g>
  </g>
}

view HalfFace() {
  <path class="whisker" d="M84,-13C98,-30 70,-38 76,-54S96,-62 90,-52"/>
  <path class="gold" d="M46,-28 14,-38 0,-66 22,-50 26,-66 33,-46 56,-34Z"/>
  <path class="cheek" d="M26,0 30,-22 20,-34 42,-34 44,-46 64,-28 70,-16 86,-17 94,-7 94,0Z"/>
  <path class="brow" d="M26,0 44,-15 70,-7 94,0Z"/>
  <path class="eye" d="M45,-29Q61,-29 65,-13 48,-11 45,-29Z"/>
  <circle class="pupil" cx="56" cy="-19" r="4.2"/>
  <circle class="pupil" cx="85" cy="-9" r="2.2"/>
}
