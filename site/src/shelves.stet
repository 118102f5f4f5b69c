// What the album holds: a shelf of puzzles for each level, and one for the dailies.
import ./grid { Corner }
import ./notebook { Notebook }
import ./progress { Progress }
import ./puzzle { Puzzle }
import ./round { Round }
import ./setter { Level }
import ./sheet { Sheet }
import ./strip { Strip }

pub data Shelf { key title: Text, sheets: List<Sheet>, solved: Int, under_par: Int }

// Setting a puzzle is slow, so this sets none.
pub fn shelves(notebook: Notebook) -> List<Shelf> {
  sheets = notebook.sheets.keys().filter_map(key => listed(notebook, key))
  numbered = Level.all.map(level => {
    its_own = sheets.filter(sheet => sheet is :numbered(its_level, _) and its_level == level)
    shelf(level.title, its_own, notebook)
  })

  numbered + [shelf("Daily", sheets.filter(sheet => sheet is :daily(_)), notebook)]
}

fn listed(notebook: Notebook, key: Str) -> Sheet? {
  sheet = try Sheet.saved_under(key)
  progress = notebook.progress(sheet)
  is_begun = not progress.words.is_empty() or progress.best_count() is not none
  if is_begun { sheet } else { none }
}

fn shelf(title: Str, sheets: [Sheet], notebook: Notebook) -> Shelf {
  Shelf {
    title,
    sheets: sheets.sorted_by(place),
    solved: sheets.count(sheet => notebook.has_best(sheet)),
    under_par: sheets.count(sheet => {
      notebook.progress(sheet).best_count() is some(count)
        and sheet.par() is some(par)
        and count < par
    }),
  }
}

// Numbers go up, and dailies go newest first.
fn place(sheet: Sheet) -> Int {
  match sheet {
    :numbered(_, number) => number
    :daily(date) => -Int(date.day_number())
    :doodle => 0
  }
}

// One puzzle's entry. A bare count has no strip.
pub data Keepsake { strip: Strip?, pearls: List<Corner>, caption: Text }

pub fn Keepsake.new(puzzle: Puzzle, progress: Progress) -> Keepsake {
  pearls = puzzle.pearls
  if progress.best(copy puzzle) is some(best) {
    return Keepsake { strip: best.round?.dragon.strip, pearls, caption: "Best: {best.in_words()}" }
  }

  strip = Round(puzzle, progress.words).dragon.strip
  gathered = pearls.size - puzzle.pearls_left(strip).size
  Keepsake { strip, pearls, caption: "{gathered} of {pearls.size} pearls" }
}
