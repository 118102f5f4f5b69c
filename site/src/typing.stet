// Reads what a player types, pastes or composes as the game's own letters.

const longest_draft = 20

// While an input method is composing, the field's text is its own, and may yet be rewritten.
data Composition { text: Text, draft_before: Text }

// The field where a word is typed. Reading it plays nothing, since that's up to the game.
pub type Field {
  // This has only the letters a to z.
  pub readonly draft: Text,
  // How many times the draft has been refused since it was last changed.
  pub readonly refusals: Int = 0,
  composition: Composition? = none,
}

pub fn Field.new(text: Str) -> Field { Field { draft: as_draft(text) } }

pub fn Field.text(self) -> Text { @composition?.text else @draft }

pub fn Field.refuse(edit self) { @refusals += 1 }

// Takes the field's text after an input event, and returns what follows each space in it.
pub fn Field.read_input(edit self, text: Str, event: TextEvent) -> List<Text> {
  if event.is_composing {
    @compose(text)
    return []
  }

  // A browser may report a composition's text once more, after it has ended and been read.
  if event.input_type == "insertCompositionText" { [] } else { @read_phrase(text) }
}

// Its letters fold on the board, but its spaces aren't read until it's committed.
fn Field.compose(edit self, text: Str) {
  composition = Composition { text, draft_before: @composition?.draft_before else @draft }
  self = Field { draft: as_draft(text), composition }
}

// Ends a composition, and returns what follows each space in it. Fold may have ended it already.
pub fn Field.commit(edit self, text: Str) -> List<Text> {
  if @composition is none { [] } else { @read_phrase(text) }
}

// The draft becomes what's before the first space, and this returns what follows each one.
fn Field.read_phrase(edit self, text: Str) -> List<Text> {
  // Composed text is read as if it were pasted over the draft that came before it.
  if @composition is some(ended) { self = Field(ended.draft_before) }
  parts = in_plain_type(text).split(' ').list()
  if is_space_bar(parts, @draft) { return [""] }
  self = Field(parts[0])
  parts[1..].map(part => Text(part))
}

// A phone may send no key for its space bar. So a space that's put anywhere in the draft is taken
// for that key, and doesn't cut the draft in two.
fn is_space_bar(parts: [Str], draft: Str) -> Bool { parts.size == 2 and parts.join("") == draft }

pub fn as_draft(text: Str) -> Text { letters_of(in_plain_type(text)).first_bytes(longest_draft) }

fn in_plain_type(text: Str) -> Text {
  var plain = ""
  for char in text.chars {
    plain.push_char(if char.is_space() { ' ' } else { plain_letter(char) else char })
  }

  plain
}

fn letters_of(text: Str) -> Text { text.bytes.filter(it => it is 'a'..='z').utf8_lossy() }

// The letter from a to z that a character stands for, whatever its case or accent.
pub fn plain_letter(char: Char) -> Char? {
  claim if result is some(letter) { letter is 'a'..='z' }

  match char {
    'a'..='z' => char
    'A'..='Z' => char.lower_ascii()
    'à'..='å' | 'À'..='Å' => 'a'
    'ç' | 'Ç' => 'c'
    'è'..='ë' | 'È'..='Ë' => 'e'
    'ì'..='ï' | 'Ì'..='Ï' => 'i'
    'ñ' | 'Ñ' => 'n'
    'ò'..='ö' | 'Ò'..='Ö' => 'o'
    'ù'..='ü' | 'Ù'..='Ü' => 'u'
    'ý' | 'ÿ' | 'Ý' | 'Ÿ' => 'y'
    else => none
  }
}
