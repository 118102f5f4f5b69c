// What's kept in the browser between visits.
import json { Json }
import time
import ./progress { Progress }
import ./setter { Level }
import ./sheet { Number, Sheet, a_key_names_its_sheet, first_sheet, last_number }

pub data Notebook { sheets: Map<Text, Progress> = Map(), last_played: Text = "" }
Notebook is Json

pub fn Notebook.progress(self, sheet: Sheet) -> Progress {
  claim match @sheets.get(sheet.key()) {
    some(saved) => result == saved
    none => result.words.is_empty() and result.saved_best() is none
  }

  @sheets.get(sheet.key()) else Progress()
}

// A bare count is a Best too. The dragon that's on the board has no say in this.
pub fn Notebook.has_best(self, sheet: Sheet) -> Bool {
  claim result == (@sheets.get(sheet.key())?.saved_best() is not none)

  @progress(sheet).best_count() is not none
}

pub fn Notebook.write(edit self, sheet: Sheet, progress: Progress) {
  claim @progress(sheet) == progress
  claim every key, saved in old @sheets { key == sheet.key() or @sheets.get(key) == saved }

  // No other sheet gains or loses a word or a best result, even one that was never played.
  claim every other: Sheet { other == sheet or @progress(other) == old @progress(other) }
  claim Sheet.from_key(@last_played) == sheet

  proof a_key_names_its_sheet(sheet)

  @sheets[sheet.key()] = progress
  @last_played = sheet.key()
}

// The games of both notebooks. Where both have a sheet, the winner's words stand.
pub fn Notebook.overridden_by(self, winner: Notebook) -> Notebook {
  claim result.last_played
    == if winner.last_played == "" { @last_played } else { winner.last_played }
  claim every key: Text {
    match (@sheets.get(key), winner.sheets.get(key)) {
      (some(ours), some(theirs)) => result.sheets.get(key) is some(kept)
        and kept == ours.overridden_by(theirs, Sheet.from_key(key))
        and kept.words == theirs.words
        and (every word in ours.given + theirs.given { kept.given.has(word) })
      (none, some(theirs)) => result.sheets.get(key) == theirs
      (ours, none) => result.sheets.get(key) == ours
    }
  }

  last_played = if winner.last_played.is_empty() { @last_played } else { winner.last_played }
  var both = Notebook { sheets: @sheets, last_played }
  for key, theirs in winner.sheets {
    both.sheets[key] = @sheets.get(key)?.overridden_by(theirs, Sheet.from_key(key)) else theirs
  }

  both
}

// The sheet for a visit whose address names none. `today` is none if the browser can't tell.
pub fn Notebook.sheet_to_resume(self, today: time.Date?) -> Sheet {
  spec played = Sheet.from_key(@last_played)
  claim match (played, today) {
    (some(:daily(_)), some(date)) => result == Sheet.daily(date)
    (some(sheet), _) => result == sheet
    (none, _) => result == first_sheet
  }

  // Nobody who comes back is handed another day's puzzle.
  claim if result is :daily(date) { today is none or today == date }

  last = Sheet.from_key(@last_played) else first_sheet
  if last is :daily(_) and today is some(date) { :daily(date) } else { last }
}

pub fn Notebook.first_without_best(self, level: Level) -> Sheet {
  claim result is :numbered(its_level, found)
    and its_level == level
    and (found == last_number or not @has_best(result))
    and (every earlier: Number { earlier >= found or @has_best(:numbered(level, earlier)) })

  for number in 1..last_number {
    sheet = Sheet.numbered(level, number)
    if not @has_best(sheet) { return sheet }
  }

  :numbered(level, last_number)
}

// What a tab has done since its last save that worked.
pub data Unsaved { moves: Notebook = Notebook {}, help: Notebook = Notebook {} }

pub fn Unsaved.give(edit self, sheet: Sheet, words: [Text]) {
  claim every word in words { @help.progress(sheet).given.has(word) }
  claim identical(@moves, old @moves) and @help.last_played == old @help.last_played

  @help.sheets[sheet.key()] = @help.progress(sheet).with_given(words)
}

// This tab's moves win over what's stored. Taking help isn't playing, so what's stored wins over
// that, and it can't replace another tab's words.
pub fn Unsaved.applied_to(self, stored: Notebook) -> Notebook {
  claim every key, was in stored.sheets {
    result.sheets.get(key) is some(now)
      and now.words == (@moves.sheets.get(key)?.words else was.words)
      and (every word in was.given { now.given.has(word) })
  }

  @help.overridden_by(stored).overridden_by(@moves)
}
