// English spelling, as far as the word list needs it to add endings to its stems.

// These double their last letter, although they have more than one vowel.
const doubling_stems =
  "admit allot begin commit compel confer control debug defer deter embed equip excel expel "
    + "forbid forget format incur infer input kidnap occur offset omit outrun overlap patrol "
    + "permit prefer program propel quip quit rebel recap recur refer regret repel rerun reset "
    + "squat submit transfer transmit unpin unplug unwrap unzip upset zigzag"

// These end in O, and take "es" where most such words take "s".
const o_stems = "do echo go outdo redo undergo undo veto"

fn is_vowel(letter: u8) -> Bool { "aeiou".bytes.has(letter) }

fn without_last(stem: Str, count: Size = 1) -> Text { stem.first_bytes(stem.size - count) }

fn ends_in_consonant_y(stem: Str) -> Bool {
  stem.ends_with("y") and not is_vowel(stem[stem.size - 2])
}

fn doubles_its_last_letter(stem: Str) -> Bool {
  is_short = stem.bytes.count(is_vowel) == 1 and is_vowel(stem[stem.size - 2])
  (is_short and stem[stem.size - 1] is not ('w' | 'x' | 'y'))
    or doubling_stems.words().list().has(stem)
}

pub fn with_s(stem: Str) -> Text {
  if ends_in_consonant_y(stem) { return "{without_last(stem)}ies" }
  hisses = ["s", "x", "z", "ch", "sh"].any(end => stem.ends_with(end)) and stem != "monarch"
  if hisses or o_stems.words().list().has(stem) { "{stem}es" } else { "{stem}s" }
}

// Adds "ed", "er" or "est".
pub fn with_e_ending(stem: Str, ending: Str) -> Text {
  if stem.ends_with("e") { return "{without_last(stem)}{ending}" }
  if ends_in_consonant_y(stem) { return "{without_last(stem)}i{ending}" }
  joined(stem, ending)
}

pub fn with_ing(stem: Str) -> Text {
  if stem.ends_with("ie") { return "{without_last(stem, count: 2)}ying" }
  keeps_its_e = ["ee", "oe", "ye"].any(end => stem.ends_with(end))
  if stem.ends_with("e") and not keeps_its_e { return "{without_last(stem)}ing" }
  joined(stem, "ing")
}

fn joined(stem: Str, ending: Str) -> Text {
  if doubles_its_last_letter(stem) {
    "{stem}{Char(stem[stem.size - 1])}{ending}"
  } else {
    "{stem}{ending}"
  }
}

expect ["pearl", "box", "ruby", "key", "echo", "piano"].map(with_s)
  == ["pearls", "boxes", "rubies", "keys", "echoes", "pianos"]

expect ["fold", "scale", "try", "play", "step", "open", "admit", "row"].map(
  stem => with_e_ending(stem, "ed")
) == ["folded", "scaled", "tried", "played", "stepped", "opened", "admitted", "rowed"]

expect ["coil", "type", "see", "tie", "run", "fly", "go", "quit"].map(with_ing)
  == ["coiling", "typing", "seeing", "tying", "running", "flying", "going", "quitting"]
