// Which sheet is open, and the ways from it to the others.
import locale
import router
import tab
import time
import ./saves
import ./sheet { Sheet }

// This is read once, so that neither midnight nor playing in another tab changes the open sheet.
var resumed = saves.notebook.sheet_to_resume(today())

pub live sheet = Sheet.from_key(router.query("sheet") else "") else @resumed

// The player's own date.
pub fn today() -> time.Date? { locale.local_date(Clock.now()) }

// The open sheet outlasts midnight, but the way to the next daily opens then.
var shown_date = today()
pub live previous = @sheet.neighbor(-1, @shown_date)
pub live next = @sheet.neighbor(1, @shown_date)

// One long wait for midnight would miss it if the device slept, or changed its zone.
task follow_the_date {
  restart on @sheet, tab.visible

  loop {
    @shown_date = today()
    await sleep(1m - Duration.from_ms(Clock.now().ms().floor_mod(60_000)))
  }
}

pub fn open(chosen: Sheet) {
  if chosen != @sheet { router.push("?sheet={chosen.key()}") }
}
