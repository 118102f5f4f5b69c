import ./dragon { Dragon }
import ./puzzle { Puzzle }

test "the first unsolved puzzle skips those that were ever solved, in that level alone" {
  solved = Round(Puzzle(Dragon.from_words(["a"]), []), ["a"])
  var notebook = Notebook {}
  notebook.write(:numbered(:drake, 1), solved)
  notebook.write(:numbered(:drake, 1), solved.cut_to(0))
  notebook.write(:numbered(:drake, 2), Round(none, ["a"]))
  notebook.write(:numbered(:drake, 3), solved)
  expect notebook.first_unsolved(:drake) == Sheet.numbered(:drake, 2)
  expect notebook.first_unsolved(:elder) == Sheet.numbered(:elder, 1)
}
