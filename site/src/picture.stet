// All that the board shows.
import ./dragon { Dragon }
import ./geometry { Frame }
import ./grid { Corner }
import ./strip { Strip, would_collide }

pub data Picture {
  strip: Strip,
  // The strip's letters past this many are the draft's, and haven't been played.
  played: Size,
  offending_letter: u8? = none,
  pearls: List<Corner> = [],
  // This is empty unless the player has asked to see it.
  route: List<Corner> = [],
  is_finished: Bool = false,
}

pub fn Picture.new(dragon: Dragon, draft: Str, pearls: [Corner]) -> Picture {
  spec fitted = result.strip.folds.size - result.played
  claim result.strip.folds[..result.played] == dragon.strip.folds and result.pearls == pearls
  claim fitted <= draft.size
    and (every i in 0..fitted { result.strip.folds[result.played + i].letter == draft[i] })

  // Each of the draft's letters is drawn, up to one that would collide, which is marked.
  claim match result.offending_letter {
    some(letter) => draft.bytes.get(fitted) == letter and would_collide(result.strip, letter)
    none => fitted == draft.size
  }

  trial = dragon.try_out(draft)
  Picture {
    strip: trial.strip,
    played: dragon.strip.folds.size,
    offending_letter: if trial.refusal is some(:collides(at)) { draft[at] } else { none },
    pearls,
  }
}

pub fn Picture.frame(self, least_span: Int) -> Frame {
  Frame.around(@strip.corners() + @pearls + @route + [@strip.ahead()], least_span: least_span)
}

// A letter is written on the piece after its own, so a draft's paper is under the last one played.
pub fn Picture.is_on_plain_paper(self, index: Size) -> Bool {
  @strip.folds.size > @played and index + 1 >= @played
}

pub fn Picture.is_gathered(self, pearl: Corner) -> Bool {
  @strip.folds[..@played].any(fold => fold.at == pearl)
}

// For someone who can't see the board, this says where the pearls lie from the head.
pub fn Picture.description(self) -> Text {
  head = @strip.head()
  places =
    @pearls.filter(pearl => @strip.letter_at(pearl) is none).map(pearl => offset(head, pearl))
  pearls = if places.is_empty() { "" } else { " Pearls lie {places.join("; ")}." }
  "A dragon of {@strip.folds.size.with_noun("letter", "letters")}, facing {@strip.heading().name}.{pearls}"
}

fn offset(from: Corner, to: Corner) -> Text {
  (east, south) = (to.x - from.x, to.y - from.y)
  var parts = List<Text>()
  if east != 0 {
    parts.push(if east > 0 { "{east} east" } else { "{-east} west" })
  }

  if south != 0 {
    parts.push(if south > 0 { "{south} south" } else { "{-south} north" })
  }

  parts.join(" and ")
}

test "the description gives the pearls that are left, from the head" {
  pearls: List<Corner> = [Corner { x: 1, y: 1 }, Corner { x: 5, y: 1 }, Corner { x: 0, y: -2 }]
  expect Picture(Dragon(), "cat", pearls).description()
    == "A dragon of 3 letters, facing south. Pearls lie 3 east; 2 west and 3 north."
}

test "the frame makes room for a route that's shown" {
  picture = Picture { ..Picture(Dragon(), "", []), route: [Corner { x: 0, y: 8 }] }
  expect picture.frame(5) == Frame { x: 50, y: 400, side: 1000 }
}
