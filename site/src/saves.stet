// Keeps the notebook in the browser's storage, where other tabs may change it too.
import storage
import widgets/toasts
import ./notebook { Notebook, Unsaved }
import ./round { Round }
import ./salvage { read_whole, salvage }
import ./sheet { Sheet }

const key = "paper-dragon"

data Stored { notebook: Notebook = Notebook {}, last_damaged_text: Text? = none }

var stored = read_storage(Stored {})
var unsaved = Unsaved {}

// A slot alone would read, write and hear other tabs. But it reads damaged text as no games at all,
// and once a save has failed, it stops hearing other tabs, and won't change what they've saved. So
// `read_storage` does the reading, `other_tabs` says when to, and the slot is kept for writing.
//
// The slot tells the player if it can't save, and first sets aside any text that it can't read.
// That's why it's given the page's own reader: the two have to agree on what's damaged.
live slot = storage.slot(key, Notebook {}, from_text: read_whole(_, known: @stored.notebook))
live other_tabs = storage.watch(key, on.outside_change: catch_up())

pub live notebook = @unsaved.applied_to(@stored.notebook)

// Another tab may have just saved, unheard. So this comes before every save, as app.stet claims.
// It's a step of its own, since some moves depend on what it finds.
pub fn catch_up() { @stored = read_storage(@stored) }

pub type Change = move(Round) | help(given: List<Text>)

pub fn save(sheet: Sheet, change: Change) {
  match change {
    :move(round) => {
      game = @notebook.progress(sheet).after(round, Clock.now().ms())
      @unsaved.moves.write(sheet, game)
    }
    :help(given) => @unsaved.give(sheet, given)
  }

  write_storage()
}

// What's in storage wins. The games in `fallback` only make good what damage has taken from it.
fn read_storage(fallback: Stored) -> Stored {
  text = Storage.get(:local, key) else return Stored { ..fallback, notebook: Notebook {} }
  match read_whole(text, known: fallback.notebook) {
    some(whole) => Stored { ..fallback, notebook: whole }
    none => Stored { notebook: salvage(text, known: fallback.notebook), last_damaged_text: text }
  }
}

// If nothing is written, the changes stay in `unsaved` for the next save.
fn write_storage() {
  @slot.set(@notebook)

  // Over damaged text, a slot skips a save that's the same as the last value that it could read.
  if @slot.has_failed or @slot.is_unreadable { return }
  @stored.notebook = @notebook
  @unsaved = Unsaved {}
}

task tell_of_damage {
  restart on @stored.last_damaged_text

  if @stored.last_damaged_text is none { return }
  toasts.show("Some saved games couldn't be read.", kind: :warning, duration: 0s)
}
