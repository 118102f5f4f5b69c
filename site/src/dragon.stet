// A dragon is a strip that's made of whole words from the list.
import ./lexicon { is_listed }
import ./strip {
  Mismatch, Strip, is_first_mismatch, same_turns_same_path, starts_by_folding_like, would_collide,
}

// A collision holds the position of the offending letter in its word.
pub type Refusal = collides(at: Size) | unlisted

pub spec fn spelling(words: [Text]) -> [u8] { words.flat_map(word => word.bytes) }

pub type Dragon { pub readonly words: List<Text>, pub readonly strip: Strip }
  claim every word in @words { is_listed(word) }
  // The strip has the letters of those words, and no part of any other.
  claim @strip.folds.map(fold => fold.letter) == spelling(@words)

pub fn Dragon.new() -> Dragon { Dragon { words: [], strip: Strip() } }

// What a word would do: the strip with as many of its letters as fit, and why it would be refused.
pub data Trial { strip: Strip, refusal: Refusal? }

// A collision is reported even if the word isn't listed, since it may be only half typed.
pub fn Dragon.try_out(self, word: Str) -> Trial {
  spec start = @strip.folds.size
  spec fitted = result.strip.folds.size - start
  claim 0 <= fitted <= word.size and result.strip.folds[..start] == @strip.folds
  claim every i in 0..fitted { result.strip.folds[start + i].letter == word[i] }
  claim match result.refusal {
    some(:collides(at)) => at == fitted and at < word.size and would_collide(result.strip, word[at])
    some(:unlisted) => fitted == word.size and not is_listed(word)
    none => fitted == word.size and is_listed(word)
  }

  // A word is never refused where any other dragon has it.
  claim every whole: Dragon {
    if goes_on_with(whole, self, word) { result.refusal is none }
  }

  var strip = @strip
  if strip.spell(word) is some(at) {
    prove every whole: Dragon { not goes_on_with(whole, self, word) } by {
      if goes_on_with(whole, self, word) { the_next_letter_fits(whole, self, word, strip, at) }
    }

    return Trial { strip, refusal: :collides(at) }
  }

  Trial { strip, refusal: if is_listed(word) { none } else { :unlisted } }
}

// The first test saves copying the strip, when a search of the list starts at an occupied corner.
pub fn Dragon.accepts(self, word: Str) -> Bool {
  claim if @try_out(word) returns trial { result == (trial.refusal is none) }

  if word.bytes.first() is some(letter) and not @strip.has_room_for(letter) { return false }
  @try_out(word).refusal is none
}

// Adds the whole word, or else none of it.
pub fn Dragon.add(edit self, word: Str) -> Refusal? {
  claim result == (old self).try_out(word).refusal
  claim if result is none { @words == old @words + [word] } else { identical(self, old self) }
  claim @strip.folds[..old @strip.folds.size] == old @strip.folds
  claim every whole: Dragon {
    if goes_on_with(whole, old self, word) { result is none }
  }

  Trial { strip, refusal } = @try_out(word)
  if refusal is none {
    @strip = strip
    @words.push(word)
  }

  refusal
}

pub type SwapRefusal = unlisted | other_shape | collides(Mismatch)

// The position in the strip of a word's first letter.
pub fn Dragon.start_of(self, index: Size) -> Size {
  require index < @words.size
  claim result == spelling(@words[..index]).size

  @words[..index].sum(word => word.size)
}

pub spec fn fold_alike(a: Str, b: Str) -> Bool {
  a.size == b.size and (every i in 0..a.size { "aeiou".bytes.has(a[i]) == "aeiou".bytes.has(b[i]) })
}

// Puts a word in the place of one that folds the same way, or else changes nothing.
pub fn Dragon.swap(edit self, index: Size, word: Str) -> SwapRefusal? {
  require index < @words.size

  spec was = old @words
  spec wanted = was[..index] + [word] + was[index + 1..]
  spec is_alike = is_listed(word) and fold_alike(word, was[index])
  claim if result is none { @words == wanted } else { identical(self, old self) }
  claim match result {
    some(:unlisted) => not is_listed(word)
    some(:other_shape) => is_listed(word) and not is_alike
    some(:collides(it)) =>
      is_alike and is_first_mismatch(@strip, spelling(was[..index]).size, word, it)
    none => is_alike
  }

  // No part of the dragon moves, and it neither gains nor loses a scale.
  claim @strip.corners() == old @strip.corners() and @strip.ahead() == old @strip.ahead()
  claim @strip.scales() == old @strip.scales()

  // A word of the same shape is never refused where any dragon could have it.
  claim every other: Dragon {
    if is_alike and other.words == wanted { result is none }
  }

  if not is_listed(word) { return :unlisted }
  chosen = @words[index]
  if word.size != chosen.size or not starts_by_folding_like(word, chosen) { return :other_shape }
  start = @start_of(index)
  proof a_word_lies_at_its_start(self, index)
  if @strip.respell(start, word) is some(mismatch) {
    prove every other: Dragon { other.words != wanted } by {
      if other.words == wanted { a_swap_keeps_the_path(old self, other, index) }
    }

    return :collides(mismatch)
  }

  @words[index] = word
  none
}

// Grows a dragon from these words, and stops at the first that's refused.
pub fn Dragon.from_words(words: [Text]) -> Dragon {
  claim result.words.size <= words.size and result.words == words[..result.words.size]
  claim if words.get(result.words.size) is some(next) { result.try_out(next).refusal is not none }

  // If any dragon begins with these words, none of them is lost.
  claim every whole: Dragon {
    if words.is_prefix_of(whole.words) { result.words == words }
  }

  var dragon = Dragon()
  for at, word in words {
    invariant dragon.words == words[..at]

    if dragon.add(word) is not none { break }
  }

  dragon
}

// Only the words are saved, and they're enough to bring back every pearl and scale.
pub proof fn same_words_same_path(a: Dragon, b: Dragon) {
  require a.words == b.words
  claim a.strip.folds.size == b.strip.folds.size
  claim every i in 0..a.strip.folds.size { a.strip.folds[i].at == b.strip.folds[i].at }

  same_turns_same_path(a.strip, b.strip, a.strip.folds.size)
}

// Whether `whole` has the words of `part`, and then this one.
pub spec fn goes_on_with(whole: Dragon, part: Dragon, word: Str) -> Bool {
  played = part.words.size
  played < whole.words.size and whole.words[..played] == part.words and whole.words[played] == word
}

// `tried` is the shorter dragon's strip, with some of the word's letters. It lies along the longer
// dragon's path, so there's room for the next.
proof fn the_next_letter_fits(whole: Dragon, part: Dragon, word: Str, tried: Strip, at: Size) {
  spec start = part.strip.folds.size

  require goes_on_with(whole, part, word) and at < word.size
  require tried.folds.size == start + at and tried.folds[..start] == part.strip.folds
  require every i in 0..at { tried.folds[start + i].letter == word[i] }

  claim not would_collide(tried, word[at])

  rest = whole.words[part.words.size + 1..]
  prove spelling(whole.words) == spelling(part.words) + word.bytes + spelling(rest)
  prove start == spelling(part.words).size and start + word.size <= whole.strip.folds.size
  same_turns_same_path(tried, whole.strip, start + at)
  prove whole.strip.folds[start + at].letter == word[at]
}

proof fn a_word_lies_at_its_start(dragon: Dragon, index: Size) {
  spec (before, word, after) =
    (spelling(dragon.words[..index]), dragon.words[index], spelling(dragon.words[index + 1..]))
  spec folds = dragon.strip.folds

  require index < dragon.words.size

  claim folds.map(fold => fold.letter) == before + word.bytes + after
  claim folds.size == before.size + word.size + after.size
  claim every i in 0..before.size { folds[i].letter == before[i] }
  claim every i in 0..word.size { folds[before.size + i].letter == word[i] }
  claim every i in 0..after.size { folds[before.size + word.size + i].letter == after[i] }
}

// Two dragons that differ only in one word, which folds alike, lie along the same path.
proof fn a_swap_keeps_the_path(a: Dragon, b: Dragon, index: Size) {
  spec start = spelling(a.words[..index]).size
  spec word = b.words[index]

  require index < a.words.size and a.words.size == b.words.size and fold_alike(word, a.words[index])
  require a.words[..index] == b.words[..index] and a.words[index + 1..] == b.words[index + 1..]

  claim a.strip.folds.size == b.strip.folds.size
  claim every i in 0..a.strip.folds.size {
    is_new = start <= i < start + word.size
    b.strip.folds[i].at == a.strip.folds[i].at
      and b.strip.folds[i].letter == if is_new { word[i - start] } else { a.strip.folds[i].letter }
  }

  a_word_lies_at_its_start(a, index)
  a_word_lies_at_its_start(b, index)
  same_turns_same_path(a.strip, b.strip, a.strip.folds.size)
}
