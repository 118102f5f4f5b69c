// The game on the open sheet, and the word that's being typed.
import widgets/dialog
import widgets/toasts
import ./advice { advise }
import ./dragon { Dragon, SwapRefusal }
import ./grid { Corner }
import ./hint { hint }
import ./navigation
import ./round { Round }
import ./saves
import ./typing { Field }

live progress = saves.notebook.progress(navigation.sheet)
pub live puzzle = navigation.sheet.puzzle()
pub live pearls: List<Corner> = @puzzle?.pearls else []
live round = Round(@puzzle, @progress.words)
pub live dragon = @round.dragon
pub live is_solved = @round.is_solved()
pub live is_helped = @progress.is_helped
pub live best = @progress.best(@puzzle)
pub live can_bring_back_best = @best?.round is some(it) and it.dragon.words != @dragon.words

pub var shows_route = false
pub live shown_route: Dragon? = if @shows_route { @puzzle?.route } else { none }

var field = Field("")
pub live field_text = @field.text()
pub live draft = @field.draft
pub live refusals = @field.refusals
pub live was_refused = @refusals > 0

pub live trial = @dragon.try_out(@draft)
pub live remark = advise(@dragon, @pearls, @draft, @was_refused)

// A draft is dropped when its sheet is left, or when another tab solves the puzzle.
task drop_draft {
  restart on navigation.sheet, @is_solved

  clear_draft()
}

task hide_route {
  restart on navigation.sheet

  @shows_route = false
}

// These two replace whatever was typed, or was being composed.
pub fn set_draft(word: Str) { @field = Field(word) }

pub fn clear_draft() { set_draft("") }

pub fn read_input(text: Str, event: TextEvent) { play_phrase(@field.read_input(text, event)) }

pub fn commit(text: Str) { play_phrase(@field.commit(text)) }

// A space plays the draft before it, so a whole phrase can be typed or pasted. The first word
// that's refused stays in the field. Whatever follows that, or the last pearl, is dropped.
fn play_phrase(after_spaces: [Text]) {
  for next in after_spaces {
    play_draft()
    if @was_refused or @is_solved { return }
    set_draft(next)
  }
}

pub fn enter() {
  commit(@field_text)
  play_draft()
}

fn play_draft() {
  if @draft.is_empty() { return }
  var longer = copy @round
  if longer.play(@draft) {
    save(:move(longer))
    clear_draft()
  } else {
    @field.refuse()
  }
}

// Swapping a word for itself isn't a move.
pub fn swap(index: Size, word: Str) -> SwapRefusal? {
  if word == @dragon.words[index] { return none }
  var swapped = copy @round
  if swapped.swap(index, word) is some(refusal) { return refusal }

  // If another tab has just changed the words, this would change more than the chosen one.
  shown = @progress.words
  saves.catch_up()
  if @progress.words == shown { saves.save(navigation.sheet, :move(swapped)) }
  none
}

pub fn take_hint() {
  match hint(@puzzle else return, @dragon) {
    some(word) => {
      save(:help([word]))
      set_draft(word)
    }
    none => toasts.show("There seems to be no clear way to every pearl from here. Try Undo.")
  }
}

pub fn toggle_route() {
  @shows_route = not @shows_route
  if @shown_route is some(route) { save(:help(route.words)) }
}

pub fn undo() { keep_words(max(@dragon.words.size - 1, 0)) }

pub action start_over() {
  skip if running

  if await dialog.confirm("Unfold the whole dragon?", accept: "Unfold it", is_destructive: true) {
    keep_words(0)
  }
}

pub action bring_back_best() {
  skip if running

  if not @is_solved and not @dragon.words.is_empty() {
    question = "Replace this unfinished dragon with your best?"
    if not await dialog.confirm(question, accept: "Bring it back", is_destructive: true) { return }
  }

  // Another tab may have just bettered the Best.
  saves.catch_up()
  if @best?.round is some(it) { saves.save(navigation.sheet, :move(it)) }
}

fn keep_words(count: Size) {
  save(:move(@round.cut_to(count)))
  clear_draft()
}

fn save(change: saves.Change) {
  saves.catch_up()
  saves.save(navigation.sheet, change)
}
