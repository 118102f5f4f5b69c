// Which sheet is open, and what's been saved for each.
import locale
import router
import storage
import time
import ./notebook { Notebook }
import ./round { Round }
import ./sheet { Sheet }

live slot = storage.slot("paper-dragon", Notebook {})
pub live notebook = @slot.value

// This is read once, so that neither midnight nor playing in another tab changes the open sheet.
var resumed = @slot.value.sheet_to_resume(today())

pub live sheet = Sheet.from_key(router.query("sheet") else "") else @resumed

// The player's own date.
pub fn today() -> time.Date? { locale.local_date(Clock.now()) }

pub fn open(next: Sheet) {
  if next != @sheet { router.push("?sheet={next.key()}") }
}

pub fn save(round: Round) {
  open_sheet = @sheet
  @slot.change(it => it.write(open_sheet, round))
}
