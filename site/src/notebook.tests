import json
import random
import ./dragon { Dragon }
import ./puzzle { Puzzle }
import ./round { Round }
import ./salvage { read_whole }
import ./tabs_model { Game, Player }

test "the first puzzle with no Best skips those that were ever solved, in that level alone" {
  solved = Round(Puzzle(Dragon.from_words(["a"]), []), ["a"])
  var notebook = Notebook {}
  notebook.write(:numbered(:drake, 1), Progress().after(solved, 0).after(solved.cut_to(0), 0))
  notebook.write(:numbered(:drake, 2), Progress().after(Round(none, ["a"]), 0))
  notebook.write(:numbered(:drake, 3), Progress().after(solved, 0))
  expect notebook.first_without_best(:drake) == Sheet.numbered(:drake, 2)
  expect notebook.first_without_best(:elder) == Sheet.numbered(:elder, 1)
}

// The walk in saves.tests goes through the page. This one is quick enough to meet the rare cases.
test "three tabs' notebooks agree with the model, whichever of their saves fail" (seed: u32) {
  (sheet, puzzle) = (first_sheet, first_sheet.puzzle())
  var rng = random.new(seed)
  var stored = Notebook {}, tabs = List.filled(3, Unsaved {})
  var games = Map<Int, Game>(), players = List.filled(3, Player {})
  for step in 0..40 {
    who = rng.below(3)
    edit tab = tabs[who]
    edit player = players[who]
    before = player.sees(1, games)
    if rng.below(12) == 0 {
      word = ["dreamer", "unite", "breakfast", "absolute"][rng.below(4)]
      tab.give(sheet, [word])
      player.take_help([word])
    } else {
      next = before.next_words()
      words: List<Text> = match before.best {
        some(best) if rng.below(12) == 0 => best.words
        _ if next.is_empty() => before.words[..rng.below(2)]
        else => before.words + [next[rng.below(next.size)]]
      }

      tab.moves.write(
        sheet,
        tab.applied_to(stored).progress(sheet).after(Round(puzzle, words), step),
      )
      player.lay(words, games, step)
    }

    if rng.below(4) == 0 {
      stored =
        read_whole(json.encode(tab.applied_to(stored))) else panic("a save was taken for damage")
      tab = Unsaved {}
      player.save(edit games)
    }

    (game, kept) = (player.sees(1, games), tab.applied_to(stored).progress(sheet))
    best = kept.best(puzzle)
    expect kept.words == game.words and kept.is_helped == game.is_helped
    expect kept.given.sorted() == game.given.sorted()
    expect best?.round?.dragon.words == game.best?.words
    expect (best.map(it => " Best: {it.in_words()}") else "") == game.best_note()
  }
}
