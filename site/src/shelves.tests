import json

fn summary(sheets: Str) -> List<(Text, Text, Int, Int)> {
  notebook = json.decode<Notebook>(`{"sheets":{` + sheets + "}}")
  shelves(notebook).map(it => {
    (it.title, it.sheets.map(sheet => sheet.key()).join(" "), it.solved, it.under_par)
  })
}

test "each shelf has its puzzles in order, and counts them against its own par" {
  sheets = `"hatchling-10":{"fewest_words":3},"daily-2026-12-31":{"fewest_words":4},`
    + `"elder-1":{"fewest_words":7},"hatchling-9":{"fewest_words":2},"drake-2":{"fewest_words":5},`
    + `"daily-2027-01-02":{"words":["cat"]},"hatchling-100":{"words":["cat"]},`
    + `"elder-2":{"fewest_words":8},"drake-1":{"fewest_words":4},"daily-2027-01-01":{"fewest_words":5}`
  expect summary(sheets) == [
    ("Hatchling", "hatchling-9 hatchling-10 hatchling-100", 2, 1),
    ("Drake", "drake-1 drake-2", 2, 1),
    ("Elder", "elder-1 elder-2", 2, 1),
    ("Daily", "daily-2027-01-02 daily-2027-01-01 daily-2026-12-31", 2, 1),
  ]
}

test "a doodle, help alone, an emptied sheet and a stray key aren't listed" {
  sheets = `"doodle":{"words":["cat"]},"drake-2":{"given":["cat"]},"drake-3":{"words":[]},`
    + `"wyrm-1":{"words":["cat"]},"drake-01":{"words":["cat"]},"drake-1":{"words":["cat"]}`
  expect summary(sheets).map(it => it.1) == ["", "drake-1", "", ""]
}

test "an entry has Best's dragon, or just the pearls for a bare count, or else the dragon so far" {
  solve = `{"words":["dreamer","breakfast"],"is_helped":true,"at_ms":1}`
  (fields, caption, letters) = each(
    (
      `,"fewest_words":2,"best_solve":` + solve,
      "Best: 2 words, 1 scale, helped",
      "dreamerbreakfast",
    ),
    (`,"fewest_words":2`, "Best: 2 words", ""),
    ("", "1 of 4 pearls", "dream"),
  )
  puzzle = Sheet.numbered(:hatchling, 1).puzzle() else panic("expected a puzzle")
  entry = Keepsake(puzzle, json.decode<Progress>(`{"words":["dream"]` + fields + "}"))
  expect entry.caption == caption and entry.pearls == puzzle.pearls
  expect (entry.strip?.folds.map(fold => fold.letter) else []) == letters.bytes
}
