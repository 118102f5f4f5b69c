import ./dragon { Dragon }
import ./puzzle { Puzzle }
import ./round { Round }

test "the first unsolved puzzle skips those that were ever solved, in that level alone" {
  solved = Round(Puzzle(Dragon.from_words(["a"]), []), ["a"])
  var notebook = Notebook {}
  notebook.write(:numbered(:drake, 1), Progress {}.after(solved, 0).after(solved.cut_to(0), 0))
  notebook.write(:numbered(:drake, 2), Progress {}.after(Round(none, ["a"]), 0))
  notebook.write(:numbered(:drake, 3), Progress {}.after(solved, 0))
  expect notebook.first_unsolved(:drake) == Sheet.numbered(:drake, 2)
  expect notebook.first_unsolved(:elder) == Sheet.numbered(:elder, 1)
}
