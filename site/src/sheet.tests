import ./helpers { fingerprint }
import ./lexicon { everyday_words }

test "a numbered sheet is found again by its key" (level: Level, number: Number) {
  sheet = Sheet.numbered(level, number)
  expect Sheet.from_key(sheet.key()) == sheet
}

test "the other sheets are too" {
  key = each("doodle", "daily-2027-01-08", "daily-9999-12-31")
  expect Sheet.from_key(key)?.key() == key
}

// Saved games are filed under these, so a key that only read back wouldn't do.
test "a sheet's key is spelled as it always was" {
  expect Level.all.map(level => Sheet.numbered(level, 7).key())
    == ["hatchling-7", "drake-7", "elder-7"]
  expect Sheet.numbered(:drake, last_number).key() == "drake-9999"
  expect Sheet.daily(time.Date { year: 2027, month: 1, day: 8 }).key() == "daily-2027-01-08"
  expect Sheet.doodle.key() == "doodle"
}

test "other keys name no sheet" {
  key = each(
    "",
    "drake",
    "drake-0",
    "drake--1",
    "drake-10000",
    "wyrm-1",
    "daily-2027-02-30",
    "doodle-1",
  )
  expect Sheet.from_key(key) is none
}

fn route_of(key: Str) -> List<Text>? { Sheet.from_key(key)?.puzzle()?.route.words }

// Saved games and shared links rely on this. A change to the setter, or to the stems that aren't in
// words/added/, gives every key a different puzzle.
test "a key keeps its puzzle" {
  expect route_of("hatchling-1")?.join(" ") == "dreamer find unite"
  expect route_of("drake-1")?.join(" ") == "verb equip kiosk notice justify"
  expect route_of("elder-3")?.join(" ") == "plug borrow aurora fuse adult emit dare trough"
  expect route_of("daily-2027-03-02")?.join(" ") == "emblem avoid nosy unearth acid"
}

test "the words that routes are drawn from never change" {
  expect fingerprint(everyday_words) == "a9b6ab98742f5ad6"
}

test "a month of each kind of sheet keeps its solutions and pearls" {
  set_time_limit(120s)
  var lines = List<Text>()
  for start in ["hatchling-", "drake-", "elder-", "daily-2027-03-"] {
    for n in 1..=31 {
      puzzle = Sheet.from_key("{start}{n.zero_pad(2)}")?.puzzle() else panic("there's no puzzle")
      lines.push(puzzle.route.words.join(" "))
      lines.extend(puzzle.pearls.map(pearl => "{pearl.x},{pearl.y}"))
    }
  }

  expect fingerprint(lines) == "5f6fbcf8c4c242da"
}

fn fingerprint_of(sheets: [Sheet]) -> Text {
  fingerprint(sheets.map(sheet => {
    puzzle = sheet.puzzle() else panic("there's no puzzle")
    (puzzle.route.words + puzzle.pearls.map(pearl => "{pearl.x},{pearl.y}")).join(" ")
  }))
}

// These count back from the last number, and from the last day of 2036.
fn numbered_sheets(level: Level, step: Int) -> List<Sheet> {
  List.filled_by(last_number.ceil_div(step), i => Sheet.numbered(level, last_number - i * step))
}

fn daily_sheets(step: Int) -> List<Sheet> {
  last = time.Date { year: 2036, month: 12, day: 31 }
  List.filled_by(
    3653.ceil_div(step),
    i => Sheet.daily(last.plus_days(-i * step) else panic("no such day")),
  )
}

// slow/every_puzzle.sh does the same with a step of 1.
test "sheets from all over the numbers and the next ten years keep their puzzles too" {
  set_time_limit(120s)
  expect Level.all.map(level => fingerprint_of(numbered_sheets(level, 251)))
    == ["9ac93b75c1313b5a", "d16b92478745f586", "8882cfdf5c7b01a3"]
  expect fingerprint_of(daily_sheets(53)) == "8c36e4e63f06b91f"
}

test "each day has a puzzle of its own" {
  days = ["daily-2027-01-08", "daily-2027-01-09", "daily-2027-02-08", "daily-2028-01-08"]
  expect Set.of(days.filter_map(route_of)).size == 4
}

test "the numbers have two ends" {
  expect first_sheet.neighbor(-1, none) is none
    and first_sheet.neighbor(1, none) == Sheet.numbered(:hatchling, 2)
  expect Sheet.numbered(:elder, last_number).neighbor(1, none) is none
}

fn step_from(date: Str, step: Int, today: Str) -> Text? {
  Sheet.from_key("daily-{date}")?.neighbor(step, time.Date.parse(today))?.key()
}

test step_from {
  "2028-03-01", -1, "2028-03-01" => "daily-2028-02-29"
  "2027-12-31", 1, "2028-01-01"  => "daily-2028-01-01"
  "2028-01-01", 1, "2028-01-01"  => none
  "2028-01-02", 1, "2028-01-01"  => none
  "9999-12-31", -1, "2028-01-01" => "daily-9999-12-30"
  "0000-01-01", -1, "2028-01-01" => none
  "2027-12-31", -1, "unknown"    => "daily-2027-12-30"
  "2027-12-31", 1, "unknown"     => none
}
