// What the page says about the word that's being typed.
import ./dragon { Dragon, SwapRefusal, Trial }
import ./grid { Corner }
import ./lexicon { all_words, starting_with }
import ./strip { Strip }

pub type Tone = plain | good | bad
pub data Advice { text: Text, tone: Tone = :plain }

pub data Gain { pearls: Int, scales: Int }

// What a strip wins by growing from `before` to `after`.
pub fn gain(before: Strip, after: Strip, pearls: [Corner]) -> Gain {
  Gain {
    pearls: pearls.count(
      pearl => before.letter_at(pearl) is none and after.letter_at(pearl) is not none
    ),
    scales: after.scales() - before.scales(),
  }
}

// Such as "2 pearls and 1 scale". It's empty if nothing is won.
pub fn Gain.in_words(self) -> Text {
  var parts = List<Text>()
  if @pearls > 0 { parts.push(@pearls.with_noun("pearl", "pearls")) }
  if @scales > 0 { parts.push(@scales.with_noun("scale", "scales")) }
  parts.join(" and ")
}

pub fn capital(letter: u8) -> Text { "{Char(letter)}".upper_ascii() }

// `was_entered` says that the player has tried to play the draft as it stands.
pub fn advise(dragon: Dragon, pearls: [Corner], draft: Str, was_entered: Bool) -> Advice {
  if draft.is_empty() { return before_typing(dragon, pearls) }

  Trial { strip, refusal } = dragon.try_out(draft)
  refused = if was_entered { "Refused. " } else { "" }
  match refusal {
    some(:collides(at)) => Advice { text: "{refused}{collision(strip, draft[at])}", tone: :bad }
    some(:unlisted) if was_entered or starting_with(draft).is_empty() => Advice {
      text: "{refused}{not_listed(draft)}",
      tone: :bad,
    }
    some(:unlisted) => Advice { text: "It fits so far, but it isn't a word yet." }
    none => {
      won = gain(dragon.strip, strip, pearls).in_words()
      text = if won.is_empty() {
        "It fits. Press Enter to fold it in."
      } else {
        "It wins {won}! Press Enter to fold it in."
      }

      Advice { text, tone: :good }
    }
  }
}

pub fn why_not_swapped(chosen: Str, word: Str, refusal: SwapRefusal) -> Text {
  match refusal {
    :unlisted => not_listed(word)
    :other_shape => "{word.upper_ascii()} doesn't fold like {chosen.upper_ascii()}."
    :collides(it) => "{word.upper_ascii()} doesn't fit there. {mismatch(word[it.at], it.held)}"
  }
}

fn not_listed(word: Str) -> Text { "{word.upper_ascii()} isn't in the word list." }

fn collision(strip: Strip, letter: u8) -> Text {
  held = strip.letter_at(strip.ahead()) else return "The {capital(letter)} would run into the tail."
  mismatch(letter, held)
}

fn mismatch(letter: u8, held: u8) -> Text {
  "The {capital(letter)} would land on a corner that holds {capital(held)}."
}

fn before_typing(dragon: Dragon, pearls: [Corner]) -> Advice {
  if is_boxed_in(dragon) {
    return Advice { text: "No word fits from here. Undo to back out.", tone: :bad }
  }

  if dragon.strip.letter_at(dragon.strip.ahead()) is some(held) {
    return Advice {
      text: "The next corner holds {capital(held)}, so start with that, and earn a scale.",
    }
  }

  if pearls.is_empty() {
    return Advice { text: "There's nothing to chase here. Coil as you like, and hunt for scales." }
  }

  Advice { text: "Steer through every pearl, in as few words as you can." }
}

fn is_boxed_in(dragon: Dragon) -> Bool { not all_words().any(word => dragon.accepts(word)) }

pub fn against_par(words: Int, par: Int) -> Text {
  if words == par { return "right on par" }
  if words < par { "{par - words} under par" } else { "{words - par} over par" }
}
