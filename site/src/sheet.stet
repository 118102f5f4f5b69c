// A sheet is one board to play on. Its name goes in the address, and is the key to its saved words.
import time
import ./puzzle { Puzzle }
import ./setter { Level, set_puzzle }

pub const last_number = 9999
pub type Number = Int where 1 <= it <= last_number

pub type Sheet = numbered(level: Level, number: Number) | daily(time.Date) | doodle

pub const first_sheet = Sheet.numbered(:hatchling, 1)

const daily_level = Level.drake

pub fn Sheet.key(self) -> Text {
  match self {
    :numbered(level, number) => "{level.name}-{number}"
    :daily(date) => "daily-{date}"
    :doodle => "doodle"
  }
}

pub fn Sheet.from_key(key: Str) -> Sheet? {
  match key.cut('-') {
    ("doodle", none) => :doodle
    ("daily", some(date)) => :daily(try time.Date.parse(date))
    (level, some(number)) =>
      :numbered(try Level.from_name(level), try Number.of(try number.to_int()))
    else => none
  }
}

// An address may call a sheet "drake-01" too, but its game is only ever saved under its own key.
pub fn Sheet.saved_under(key: Str) -> Sheet? {
  sheet = try Sheet.from_key(key)
  if sheet.key() == key { sheet } else { none }
}

// So a link opens the sheet that it was made from.
pub proof fn a_key_names_its_sheet(sheet: Sheet) { claim Sheet.from_key(sheet.key()) == sheet }

pub proof fn no_two_sheets_share_a_key(a: Sheet, b: Sheet) {
  claim if a.key() == b.key() { a == b }

  // The one key would read back as both.
  a_key_names_its_sheet(a)
  a_key_names_its_sheet(b)
}

pub fn Sheet.title(self) -> Text {
  match self {
    :numbered(level, number) => "{level.title} {number}"
    :daily(date) => "Daily {date}"
    :doodle => "Doodle"
  }
}

// A doodle has no pearls. A day's seed is its date as a number, which is past every puzzle's
// number.
pub fn Sheet.puzzle(self) -> Puzzle? {
  claim result?.par() == @par()

  match self {
    :numbered(level, number) => set_puzzle(level, number)
    :daily(date) =>
      set_puzzle(daily_level, Int(date.year) * 10_000 + Int(date.month) * 100 + date.day)
    :doodle => none
  }
}

// This is much quicker than setting the puzzle.
pub fn Sheet.par(self) -> Int? {
  match self {
    :numbered(level, _) => level.words
    :daily(_) => daily_level.words
    :doodle => none
  }
}

// The puzzle that's `step` further along in the same level, or that many days later, if there is
// one. `today` is none if the browser can't tell.
pub fn Sheet.neighbor(self, step: Int, today: time.Date?) -> Sheet? {
  claim match self {
    :numbered(level, number) if 1 <= number + step <= last_number => result
        is some(:numbered(its_level, its_number))
      and its_level == level
      and its_number == number + step
    :daily(date) if date.plus_days(step) is some(day) => {
      is_within_reach = step <= 0 or (today is some(last) and day <= last)
      if is_within_reach { result == Sheet.daily(day) } else { result is none }
    }
    else => result is none
  }

  // Going forward never gives away a puzzle before its day.
  claim if step > 0 and result is some(:daily(day)) { today is some(last) and day <= last }

  match self {
    :numbered(level, number) => :numbered(level, try Number.of(number + step))
    :daily(date) => {
      day = try date.plus_days(step)
      if step > 0 and day > try today { none } else { :daily(day) }
    }
    :doodle => none
  }
}
