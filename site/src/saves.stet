// Which sheet is open, and what's been saved for each.
import json
import locale
import router
import storage
import tab
import time
import ./notebook { Notebook }
import ./round { Round }
import ./salvage { salvage }
import ./sheet { Sheet }

const key = "paper-dragon"

// Once a save has failed, a slot stops hearing other tabs, and won't change what they've saved. So
// this one only writes, and tells the player if it can't.
live slot = storage.slot(key, Notebook {})
live other_tabs = storage.watch(key, on.outside_change: @stored = read_stored())

var stored = read_stored()

// The sheets that this tab has played since its last save that worked.
var unsaved = Notebook {}

pub live notebook = @stored.under(@unsaved)

// This is read once, so that neither midnight nor playing in another tab changes the open sheet.
var resumed = @stored.sheet_to_resume(today())

pub live sheet = Sheet.from_key(router.query("sheet") else "") else @resumed

// The player's own date.
pub fn today() -> time.Date? { locale.local_date(Clock.now()) }

// The open sheet outlasts midnight, but the way to the next daily opens then.
var shown_date = today()
pub live previous = @sheet.neighbor(-1, @shown_date)
pub live next = @sheet.neighbor(1, @shown_date)

// One long wait for midnight would miss it if the device slept, or changed its zone.
task follow_the_date {
  restart on @sheet, tab.visible

  loop {
    @shown_date = today()
    await sleep(1m - Duration.from_ms(Clock.now().ms().floor_mod(60_000)))
  }
}

pub fn open(chosen: Sheet) {
  if chosen != @sheet { router.push("?sheet={chosen.key()}") }
}

pub fn save(round: Round) {
  @stored = read_stored()
  @unsaved.write(@sheet, round)
  @slot.set(@notebook)
  if @slot.has_failed { return }
  @stored = @notebook
  @unsaved = Notebook {}
}

fn read_stored() -> Notebook {
  text = Storage.get(:local, key) else return Notebook {}
  json.try_decode<Notebook>(text) else salvage(text)
}
