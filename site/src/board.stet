// The board: the grid, the pearls, and the dragon with its letters.
import extra/zoomable { Zoom, Zoomable }
import ./creature { Body, Head }
import ./geometry { Frame, inside_of, placed, square }
import ./grid { Corner }
import ./marks { Clash, Fork, Route }
import ./picture { Picture }
import ./strip { Fold }

const view_side = 1000

pub view Board(picture: Picture) {
  var zoom = Zoom.new()

  <Zoomable id="board" label="Board" fills={true} zoom={edit @zoom}>
    <Drawing picture={picture} zoom={@zoom.scale}/>
  </Zoomable>
}

// The view box stays the same, and the scene moves inside it, so that CSS can ease each change.
pub view Drawing(picture: Picture, least_span: Int = 5, zoom: F64 = 1.0) {
  live frame = picture.frame(least_span)

  <svg
    viewBox="{-view_side / 2} {-view_side / 2} {view_side} {view_side}"
    role="img"
    aria-label={picture.description()}
    style.--zoom="{zoom}"
  >
    <g class="camera" style.scale="{F64(view_side) / F64(@frame.side)}">
      <g class="camera" style.translate="{-@frame.x}px {-@frame.y}px">
        <Grid frame={@frame}/>
        <Scene picture={picture} frame={@frame}/>
      </g>
    </g>
  </svg>
}

// Every drawing shares these, so the page draws them once.
pub view Paints() {
  <svg class="sr-only" aria-hidden="true">
    <pattern id="grid" x="-50" y="-50" width={square} height={square} patternUnits="userSpaceOnUse">
      <path class="grid-line" d="M0,50H100M50,0V100"/>
      <circle class="grid-dot" cx="50" cy="50" r="3.5"/>
    </pattern>
    <radialGradient id="nacre" cx="0.36" cy="0.3" r="0.8">
      <stop offset="0" stop-color="#ffffff"/>
      <stop offset="0.45" stop-color="#f3ecf7"/>
      <stop offset="0.8" stop-color="#bfc6ea"/>
      <stop offset="1" stop-color="#8f93c9"/>
    </radialGradient>
    <radialGradient id="glow">
      <stop offset="0.3" stop-color="#cdd9ff" stop-opacity="0.5"/>
      <stop offset="1" stop-color="#cdd9ff" stop-opacity="0"/>
    </radialGradient>
  </svg>
}

// The grid has no edge, so this reaches well past the frame, to fill a board of any shape.
view Grid(frame: Frame) {
  reach = 3 * frame.side

  <rect
    x={frame.x - reach}
    y={frame.y - reach}
    width={2 * reach}
    height={2 * reach}
    fill="url(#grid)"
  />
}

view Scene(picture: Picture, frame: Frame) {
  strip = picture.strip

  if not picture.route.is_empty() { <Route corners={picture.route}/> }
  <Body strip={strip} played={picture.played} is_dancing={picture.is_finished}/>
  <Head strip={strip}/>
  if picture.offending_letter is none and not picture.is_finished {
    <Fork strip={strip} frame={frame}/>
  }
  <Letters picture={picture}/>
  for i, fold in strip.folds key i {
    if fold.is_scale { <Scale fold={fold}/> }
  }
  for i, pearl in picture.pearls key i {
    <Pearl at={pearl} letter={strip.letter_at(pearl)} is_gathered={picture.is_gathered(pearl)}/>
  }
  if picture.offending_letter is some(letter) { <Clash strip={strip} letter={letter}/> }
}

view Letters(picture: Picture) {
  for i, fold in picture.strip.folds key i {
    (x, y) = inside_of(fold)
    <text
      class="letter"
      class.draft={i >= picture.played}
      class.on-plain-paper={picture.is_on_plain_paper(i)}
      class.covered={picture.pearls.has(fold.at)}
      transform={placed(fold.at)}
      x={x}
      y={y}
    >
      "{Char(fold.letter)}"
    </text>
  }
}

view Scale(fold: Fold) {
  <g class="scale" transform={placed(fold.at)}>
    <path d="M0,-32C26,-32 33,-17 33,-5 33,14 16,30 0,38-16,30-33,14-33,-5-33,-17-26,-32 0,-32Z"/>
    <text>"{Char(fold.letter)}"</text>
  </g>
}

// A pearl shows the letter that has landed on it.
view Pearl(at: Corner, letter: u8?, is_gathered: Bool) {
  <g class="pearl" class.gathered={is_gathered} transform={placed(at)}>
    <circle class="glow" r="56" fill="url(#glow)"/>
    <circle class="orb" r="24" fill="url(#nacre)"/>
    if letter is some(landed) { <text>"{Char(landed)}"</text> }
  </g>
}
