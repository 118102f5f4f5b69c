// The built-in word list. The files in words/ hold stems, sorted by the endings that they take.
import ./endings { with_e_ending, with_ing, with_s }
import ./word_list { WordList }

// Puzzles are drawn from these stems, so one more or fewer could change them all.
const nouns: Str = embed "words/nouns.txt"
const verbs: Str = embed "words/verbs.txt"
const irregular_verbs: Str = embed "words/irregular_verbs.txt"
const adjectives: Str = embed "words/adjectives.txt"
const others: Str = embed "words/others.txt"

// New words go in these. They're played like the rest, but no route uses them.
const added_nouns: Str = embed "words/added/nouns.txt"
const added_verbs: Str = embed "words/added/verbs.txt"
const added_irregular_verbs: Str = embed "words/added/irregular_verbs.txt"
const added_adjectives: Str = embed "words/added/adjectives.txt"
const added_others: Str = embed "words/added/others.txt"

// A second constant for its words would put them in the download twice.
const lexicon: WordList = build_list()

// Every word that may be played, in alphabetical order.
pub fn all_words() -> [Text] { lexicon.words }

pub const longest_word: Int = lexicon.words.map(word => word.size).max() else 0

// Plain words of a middling length, from which the program spells its own routes.
pub const everyday_words: List<Text> = WordList(
  [nouns, verbs, irregular_verbs, adjectives].flat_map(stems).filter(word => 4 <= word.size <= 7)
).words

fn stems(file: Str) -> List<Text> { file.words().list().map(word => Text(word)) }

fn build_list() -> WordList {
  every_noun = [nouns, added_nouns].flat_map(stems)
  regular_verbs = [verbs, added_verbs].flat_map(stems)
  every_verb = regular_verbs + [irregular_verbs, added_irregular_verbs].flat_map(stems)
  every_adjective = [adjectives, added_adjectives].flat_map(stems)

  var words = every_noun + every_verb + every_adjective + [others, added_others].flat_map(stems)
  for stem in every_noun + every_verb { words.push(with_s(stem)) }
  for stem in every_verb { words.push(with_ing(stem)) }
  for stem in regular_verbs { words.push(with_e_ending(stem, "ed")) }
  for stem in every_adjective {
    words.extend([with_e_ending(stem, "er"), with_e_ending(stem, "est")])
  }

  WordList(words)
}

pub fn is_listed(word: Str) -> Bool {
  claim result == (any listed in all_words() { listed == word })
  claim if result { word.size > 0 }

  // An empty word would come first.
  prove lexicon.words[0].size > 0
  lexicon.has(word)
}

// These stay listed, since saved games may hold them, but they're never offered.
pub fn is_misspelled(word: Str) -> Bool { word is "emited" | "emiting" | "yeomans" }

pub fn starting_with(prefix: Str) -> [Text] {
  claim result == all_words().filter(word => word.starts_with(prefix))

  lexicon.starting_with(prefix)
}
