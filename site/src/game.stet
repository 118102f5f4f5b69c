// The game on the open sheet, and the word that's being typed.
import widgets/dialog
import widgets/toasts
import ./advice { advise }
import ./dragon { Dragon, SwapRefusal }
import ./grid { Corner }
import ./hint { hint }
import ./round { Round }
import ./saves
import ./typing { plain_letter }

const longest_draft = 20

pub live puzzle = saves.sheet.puzzle()
pub live pearls: List<Corner> = @puzzle?.pearls else []
live round = Round(@puzzle, saves.progress.words)
pub live dragon = @round.dragon
pub live is_solved = @round.is_solved()
pub live is_helped = saves.progress.is_helped
pub live best = saves.progress.best(@puzzle)
pub live can_bring_back_best = @best?.round is some(it) and it.dragon.words != @dragon.words

pub var shows_route = false
pub live shown_route: Dragon? = if @shows_route { @puzzle?.route } else { none }

// The draft has only the letters a to z.
pub var draft = ""

// While an input method is composing, the field's text is its own, and may yet be rewritten.
data Composition { text: Text, draft_before: Text }

var composition: Composition? = none
pub live field_text: Text = @composition?.text else @draft

// How many times the draft has been refused since it was last changed.
pub var refusals = 0
pub live was_refused = @refusals > 0

pub live trial = @dragon.try_out(@draft)
pub live remark = advise(@dragon, @pearls, @draft, @was_refused)

// A draft is dropped when its sheet is left, or when another tab solves the puzzle.
task drop_draft {
  restart on saves.sheet, @is_solved

  type_in("")
}

task hide_route {
  restart on saves.sheet

  @shows_route = false
}

// A space plays the word before it, so a whole phrase can be typed or pasted. The first word
// that's refused stays in the field. Whatever follows that, or the last pearl, is dropped.
pub fn type_in(text: Str) {
  if @composition.take() is some(ended) { set_draft(ended.draft_before) }
  parts = in_plain_type(text).split(' ').list()

  // A phone may send no key for its space bar, and then a space inside the draft arrives here.
  if parts.size == 2 and parts.join("") == @draft {
    play_draft()
    return
  }

  for i, part in parts {
    if i > 0 {
      play_draft()
      if @was_refused or @is_solved { return }
    }

    set_draft(part)
  }
}

// Its letters fold on the board, but nothing is played until it's committed.
pub fn compose(text: Str) {
  @composition = Composition { text, draft_before: @composition?.draft_before else @draft }
  set_draft(text)
}

// Fold may have read the text already.
pub fn commit(text: Str) {
  if @composition is not none { type_in(text) }
}

fn set_draft(text: Str) {
  @draft = as_draft(text)
  @refusals = 0
}

pub fn as_draft(text: Str) -> Text { letters_of(in_plain_type(text)).first_bytes(longest_draft) }

fn in_plain_type(text: Str) -> Text {
  var plain = ""
  for char in text.chars {
    plain.push_char(if char.is_space() { ' ' } else { plain_letter(char) else char })
  }

  plain
}

fn letters_of(text: Str) -> Text { text.bytes.filter(it => it is 'a'..='z').utf8_lossy() }

pub fn enter() {
  commit(@field_text)
  play_draft()
}

fn play_draft() {
  if @draft.is_empty() { return }
  var longer = copy @round
  if longer.play(@draft) {
    saves.save(:move(longer))
    set_draft("")
  } else {
    @refusals += 1
  }
}

// Swapping a word for itself isn't a move.
pub fn swap(index: Size, word: Str) -> SwapRefusal? {
  if word == @dragon.words[index] { return none }
  var swapped = copy @round
  refusal = swapped.swap(index, word)
  if refusal is none { saves.save(:swap(swapped)) }
  refusal
}

pub fn take_hint() {
  match hint(@puzzle else return, @dragon) {
    some(word) => {
      saves.save(:help([word]))
      type_in(word)
    }
    none => toasts.show("There seems to be no clear way to every pearl from here. Try Undo.")
  }
}

pub fn toggle_route() {
  @shows_route = not @shows_route
  if @shown_route is some(route) { saves.save(:help(route.words)) }
}

pub fn undo() { keep_words(max(@dragon.words.size - 1, 0)) }

pub action start_over() {
  skip if running

  if await dialog.confirm("Unfold the whole dragon?", accept: "Unfold it", is_destructive: true) {
    keep_words(0)
  }
}

pub action bring_back_best() {
  skip if running

  if not @is_solved and not @dragon.words.is_empty() {
    question = "Replace this unfinished dragon with your best?"
    if not await dialog.confirm(question, accept: "Bring it back", is_destructive: true) { return }
  }

  saves.save(:best_back)
}

fn keep_words(count: Size) {
  saves.save(:move(@round.cut_to(count)))
  type_in("")
}
