// Tells whether a notebook's text is damaged, and reads what it can of one that is.
import json
import ./notebook { Notebook }
import ./progress { Progress, opens_whole }
import ./sheet { Sheet }

// This is none if the text is damaged. Growing every dragon at each move would be slow, so the
// games in `known`, which the tab has already read, are taken to be sound.
pub fn read_whole(text: Str, known: Notebook = Notebook {}) -> Notebook? {
  claim if result is some(notebook) {
    every key, game in notebook.sheets { known.sheets.get(key) == game or is_sound(key, game) }
  }

  whole = json.decode_strict<Notebook>(text) catch _ { return none }
  are_sound = whole.sheets.all((key, game) => known.sheets.get(key) == game or is_sound(key, game))
  if are_sound and mentions_sheets(text) { whole } else { none }
}

// Every version saves this member. But it has a default, so text that has lost it still decodes,
// and would pass for a notebook with no games. Only the text shows the difference.
fn mentions_sheets(text: Str) -> Bool { text.contains(`"sheets"`) }

fn is_sound(key: Str, game: Progress) -> Bool {
  claim result == (Sheet.from_key(key) is some(its) and its.key() == key and opens_whole(game, its))

  Sheet.saved_under(key) is some(sheet) and game.mended(sheet) == game
}

// What's left of damaged text, which wins over the games that the tab has already read.
//
// The text may not be JSON at all, so this tries each pair of braces that follows a sheet's key. It
// pays no heed to strings, since no word holds a brace, and a stray quote would hide all the rest.
pub fn salvage(text: Str, known: Notebook = Notebook {}) -> Notebook {
  var found = Notebook { last_played: last_played(text) else "" }, open_braces = List<Size>()
  for at, byte in text.bytes {
    if byte == '{' { open_braces.push(at) }
    if byte != '}' { continue }
    start = open_braces.pop() else continue
    key = name_at_end(text[..start]) else continue
    sheet = Sheet.saved_under(key) else continue

    // Damage can give another game this key. One that solves the puzzle is the sheet's own.
    if found.sheets.get(key)?.best(sheet.puzzle())?.round is not none { continue }
    found.sheets[key] = read_game(text[start..=at], sheet, known.progress(sheet)) else continue
  }

  known.overridden_by(found)
}

// This decodes leniently, so that a field that it doesn't know costs none of the others.
fn read_game(text: Str, sheet: Sheet, known: Progress) -> Progress? {
  game = (try json.try_decode<Progress>(text)).mended(sheet)

  // Damage that cuts a dragon short mustn't pass for another tab's Undo. So here the words that
  // this tab knows win, though the text is newer.
  was_cut_short = known.words.starts_with(game.words) and not is_intact(text, game)
  if was_cut_short { game.overridden_by(known, sheet) } else { game }
}

// Whether the game is all that its text holds. A lenient reading doesn't say what it skipped, so
// this takes a strict one.
fn is_intact(text: Str, game: Progress) -> Bool {
  (json.decode_strict<Progress>(text) == game) catch _ { false }
}

// The name of the member whose value would come next.
fn name_at_end(text: Str) -> Str? {
  quoted = try text.trim_end().strip_suffix(":")
  (try quoted.trim_end().strip_suffix("\"")).cut_last('"').1
}

fn last_played(text: Str) -> Str? {
  value = try text.cut_text(`"last_played":`).1
  (key, some(_)) = (try value.trim_start().strip_prefix("\"")).cut('"') else return none
  key
}
