// The game that's being played, and the word that's being typed.
import widgets/dialog
import ./advice { advise }
import ./dragon { Dragon }
import ./picture { Picture }
import ./setter { set_puzzle }

const longest_draft = 20

pub var dragon = Dragon()
pub live puzzle = set_puzzle(:drake, 1)

pub live pearls_gathered = @puzzle.pearls.size - @puzzle.pearls_left(@dragon.strip).size
pub live is_solved = @puzzle.is_solved_by(@dragon.strip)

// The draft has only the letters a to z.
pub var draft = ""
pub var was_refused = false

pub live trial = @dragon.try_out(@draft)
pub live picture = Picture { ..Picture(@dragon, @draft, @puzzle.pearls), is_finished: @is_solved }
pub live remark = advise(@dragon, @puzzle.pearls, @draft, @was_refused)

// A space plays the word before it, so a whole phrase can be typed or pasted. The first word
// that's refused stays in the field. Whatever follows that, or the last pearl, is dropped.
pub fn type_in(text: Str) {
  for i, part in text.lower_ascii().split(' ').list() {
    if i > 0 {
      enter()
      if @was_refused or @is_solved { return }
    }

    @draft = letters_of(part).first_bytes(longest_draft)
    @was_refused = false
  }
}

fn letters_of(text: Str) -> Text { text.bytes.filter(it => it is 'a'..='z').utf8_lossy() }

pub fn enter() {
  if @draft.is_empty() { return }
  @was_refused = @dragon.add(@draft) is not none
  if not @was_refused { @draft = "" }
}

pub fn undo() { keep_words(max(@dragon.words.size - 1, 0)) }

pub action start_over() {
  skip if running

  if await dialog.confirm("Unfold the whole dragon?", accept: "Unfold it", is_destructive: true) {
    keep_words(0)
  }
}

fn keep_words(count: Size) {
  @dragon = Dragon.from_words(@dragon.words[..count])
  type_in("")
}
