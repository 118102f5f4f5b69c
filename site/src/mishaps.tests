// What the page keeps when its storage fails.
import test_tabs { css, open_tab, BrowserTab }
import ./helpers { play, played_letters, title }

with test_tabs

fn says_unsaved(tab: BrowserTab) -> Bool {
  tab.has_text(css("body"), "Your changes couldn't be saved on this device.")
}

test "a tab whose save failed saves again, though another tab has saved since" {
  (first, second) = (open_tab("/?sheet=doodle"), open_tab("/?sheet=elder-2"))
  first.set_storage_full(true)
  play(first, "paper")
  expect says_unsaved(first)
  first.set_storage_full(false)
  play(second, "cat")
  play(first, "tiger")
  expect not says_unsaved(first)
  first.reload()
  second.reload()
  expect played_letters(first) == "papertiger" and played_letters(second) == "cat"
}

test "if both tabs played a sheet, the last save's words stand, with the better result" {
  (short, long) = ("bleakest absolute", "dreamer find unite")
  (unsaved, saved) = each((short, long), (long, short))
  (first, second) = (open_tab("/?sheet=hatchling-1"), open_tab("/?sheet=hatchling-1"))
  first.set_storage_full(true)
  play(first, unsaved)
  first.set_storage_full(false)
  play(second, saved)

  // A move on any sheet will do.
  first.click("Doodle")
  play(first, "cat")
  second.reload()
  expect title(second) == "Hatchling 1 Best: 2 words"
  expect played_letters(second) == unsaved.replace(" ", "")
}
