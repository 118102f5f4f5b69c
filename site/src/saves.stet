// Keeps the notebook in the browser's storage, where other tabs may change it too.
import storage
import widgets/toasts
import ./notebook { Notebook, Unsaved }
import ./round { Round }
import ./salvage { read_whole, salvage }
import ./sheet { Sheet }

const key = "paper-dragon"

data Stored { notebook: Notebook = Notebook {}, last_damaged_text: Text? = none }

var stored = read_over(Stored {})
var unsaved = Unsaved {}

// Once a save has failed, a slot stops hearing other tabs, and won't change what they've saved. So
// this one only writes. It sets damaged text aside first, and tells the player if it can't save.
live slot = storage.slot(key, Notebook {}, from_text: read_whole(_, known: @stored.notebook))
live other_tabs = storage.watch(key, on.outside_change: @stored = read_over(@stored))

pub live notebook = @unsaved.over(@stored.notebook)

pub type Change = move(Round) | swap(Round) | best_back | help(given: List<Text>)

pub fn save(sheet: Sheet, change: Change) {
  shown_words = @notebook.progress(sheet).words
  @stored = read_over(@stored)
  match change {
    :move(round) => write(sheet, round)
    // If another tab has just changed the words, this would change more than the chosen one.
    :swap(round) => if @notebook.progress(sheet).words == shown_words { write(sheet, round) } else { return }
    // This is looked up afresh, since another tab may have just bettered it.
    :best_back => write(sheet, @notebook.progress(sheet).best(sheet.puzzle())?.round else return)
    :help(given) => @unsaved.give(sheet, given)
  }

  @slot.set(@notebook)

  // Over damaged text, a slot skips a save that's the same as the last value that it could read.
  if @slot.has_failed or @slot.is_unreadable { return }
  @stored.notebook = @notebook
  @unsaved = Unsaved {}
}

fn write(sheet: Sheet, round: Round) {
  @unsaved.moves.write(sheet, @notebook.progress(sheet).after(round, Clock.now().ms()))
}

// Damaged text takes away none of the games that this tab has already read.
fn read_over(known: Stored) -> Stored {
  text = Storage.get(:local, key) else return Stored { ..known, notebook: Notebook {} }
  match read_whole(text, known: known.notebook) {
    some(whole) => Stored { ..known, notebook: whole }
    none => Stored { notebook: salvage(text, known: known.notebook), last_damaged_text: text }
  }
}

task tell_of_damage {
  restart on @stored.last_damaged_text

  if @stored.last_damaged_text is none { return }
  toasts.show("Some saved games couldn't be read.", kind: :warning, duration: 0s)
}
