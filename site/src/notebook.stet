// What's kept in the browser between visits.
import json { Json }
import time
import ./round { Round }
import ./setter { Level }
import ./sheet { Number, Sheet, a_key_names_its_sheet, first_sheet, last_number }

// Only the words are saved. The dragon is grown from them again, so it always keeps the rules.
pub data Progress { words: List<Text> = [], fewest_words: Int? = none }
Progress is Json

pub data Notebook { sheets: Map<Text, Progress> = Map(), last_played: Text = "" }
Notebook is Json

pub fn Notebook.progress(self, sheet: Sheet) -> Progress {
  claim match @sheets.get(sheet.key()) {
    some(saved) => result == saved
    none => result.words.is_empty() and result.fewest_words is none
  }

  @sheets.get(sheet.key()) else Progress {}
}

// The fewest words that the sheet was ever solved in.
pub fn Notebook.best(self, sheet: Sheet) -> Int? {
  claim result == @sheets.get(sheet.key())?.fewest_words

  @progress(sheet).fewest_words
}

pub fn Notebook.write(edit self, sheet: Sheet, round: Round) {
  spec before = old @best(sheet)
  spec played = round.dragon.words.size
  claim @progress(sheet).words == round.dragon.words

  // A best result is never lost or made worse, and only a solved puzzle sets one.
  claim if before is some(best) { @best(sheet) is some(now) and now <= best }
  claim @best(sheet)
    == if round.is_solved() { some(min(before else played, played)) } else { before }
  claim every key, progress in old @sheets { key == sheet.key() or @sheets.get(key) == progress }

  // No other sheet gains or loses a word or a best result, even one that was never played.
  claim every other: Sheet { other == sheet or @progress(other) == old @progress(other) }
  claim Sheet.from_key(@last_played) == sheet

  proof a_key_names_its_sheet(sheet)

  (words, best) = (round.dragon.words, @best(sheet))
  fewest_words = if round.is_solved() { some(min(best else words.size, words.size)) } else { best }
  @sheets[sheet.key()] = Progress { words, fewest_words }
  @last_played = sheet.key()
}

// This notebook with the games of a newer one put over it. Where both have a sheet, the newer words
// stand, with the better result.
pub fn Notebook.under(self, newer: Notebook) -> Notebook {
  claim every key: Text {
    match (@sheets.get(key), newer.sheets.get(key)) {
      (some(earlier), some(later)) => result.sheets.get(key) is some(kept)
        and kept.words == later.words
        and is_the_better(kept.fewest_words, earlier.fewest_words, later.fewest_words)
      (none, some(later)) => result.sheets.get(key) == later
      (earlier, none) => result.sheets.get(key) == earlier
    }
  }

  var both = Notebook { sheets: @sheets, last_played: newer.last_played }
  for key, later in newer.sheets {
    fewest_words = better(@sheets.get(key)?.fewest_words, later.fewest_words)
    both.sheets[key] = Progress { words: later.words, fewest_words }
  }

  both
}

spec fn is_the_better(best: Int?, a: Int?, b: Int?) -> Bool {
  (best == a or best == b)
    and (if a is some(count) { best is some(it) and it <= count })
    and (if b is some(count) { best is some(it) and it <= count })
}

fn better(a: Int?, b: Int?) -> Int? { min(a else return b, b else return a) }

// The sheet for a visit whose address names none. `today` is none if the browser can't tell.
pub fn Notebook.sheet_to_resume(self, today: time.Date?) -> Sheet {
  spec played = Sheet.from_key(@last_played)
  claim match (played, today) {
    (some(:daily(_)), some(date)) => result == Sheet.daily(date)
    (some(sheet), _) => result == sheet
    (none, _) => result == first_sheet
  }

  // Nobody who comes back is handed another day's puzzle.
  claim if result is :daily(date) { today is none or today == date }

  last = Sheet.from_key(@last_played) else first_sheet
  if last is :daily(_) and today is some(date) { :daily(date) } else { last }
}

pub fn Notebook.first_unsolved(self, level: Level) -> Sheet {
  claim result is :numbered(its_level, found)
    and its_level == level
    and (found == last_number or @best(result) is none)
    and (every earlier: Number {
      earlier >= found or @best(:numbered(level, earlier)) is not none
    })

  for number in 1..last_number {
    sheet = Sheet.numbered(level, number)
    if @best(sheet) is none { return sheet }
  }

  :numbered(level, last_number)
}
