// A dragon is a strip that's made of whole words from the list.
import ./lexicon { is_listed }
import ./strip { Strip, would_collide }

// A collision holds the position of the offending letter in its word.
pub type Refusal = collides(at: Size) | unlisted

pub spec fn spelling(words: [Text]) -> [u8] { words.flat_map(word => word.bytes) }

pub type Dragon { pub readonly words: List<Text>, pub readonly strip: Strip }
  claim every word in @words { is_listed(word) }
  // The strip has the letters of those words, and no part of any other.
  claim @strip.folds.map(fold => fold.letter) == spelling(@words)

pub fn Dragon.new() -> Dragon { Dragon { words: [], strip: Strip() } }

// What a word would do: the strip with as many of its letters as fit, and why it would be refused.
pub data Trial { strip: Strip, refusal: Refusal? }

// A collision is reported even if the word isn't listed, since it may be only half typed.
pub fn Dragon.try_out(self, word: Str) -> Trial {
  spec start = @strip.folds.size
  spec fitted = result.strip.folds.size - start
  claim 0 <= fitted <= word.size and result.strip.folds[..start] == @strip.folds
  claim every i in 0..fitted { result.strip.folds[start + i].letter == word[i] }
  claim match result.refusal {
    some(:collides(at)) => at == fitted and at < word.size and would_collide(result.strip, word[at])
    some(:unlisted) => fitted == word.size and not is_listed(word)
    none => fitted == word.size and is_listed(word)
  }

  var strip = @strip
  if strip.spell(word) is some(at) { return Trial { strip, refusal: :collides(at) } }
  Trial { strip, refusal: if is_listed(word) { none } else { :unlisted } }
}

// The first test saves copying the strip, when a search of the list starts at an occupied corner.
pub fn Dragon.accepts(self, word: Str) -> Bool {
  claim if @try_out(word) returns trial { result == (trial.refusal is none) }

  if word.bytes.first() is some(letter) and not @strip.has_room_for(letter) { return false }
  @try_out(word).refusal is none
}

// Adds the whole word, or else none of it.
pub fn Dragon.add(edit self, word: Str) -> Refusal? {
  claim result == (old self).try_out(word).refusal
  claim if result is none { @words == old @words + [word] } else { identical(self, old self) }
  claim @strip.folds[..old @strip.folds.size] == old @strip.folds

  Trial { strip, refusal } = @try_out(word)
  if refusal is none {
    @strip = strip
    @words.push(word)
  }

  refusal
}

// Grows a dragon from these words, and stops at the first that's refused.
pub fn Dragon.from_words(words: [Text]) -> Dragon {
  claim result.words.size <= words.size and result.words == words[..result.words.size]

  var dragon = Dragon()
  for word in words {
    if dragon.add(word) is not none { break }
  }

  dragon
}
