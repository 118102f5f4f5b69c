// Which sheet is open, and what's been saved for each.
import router
import storage
import ./notebook { Notebook }
import ./sheet { Sheet }

live slot = storage.slot("paper-dragon", Notebook {})
pub live notebook = @slot.value

// This is read once, so that playing in another tab doesn't change the sheet in this one.
var resumed = @slot.value.last_sheet()

pub live sheet = Sheet.from_key(router.query("sheet") else "") else @resumed

pub fn open(next: Sheet) {
  if next != @sheet { router.push("?sheet={next.key()}") }
}

pub fn save(words: [Text], is_solved: Bool) {
  open_sheet = @sheet
  @slot.change(it => it.write(open_sheet, words, is_solved))
}
