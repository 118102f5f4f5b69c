import random
import test_tabs { BrowserTab, css, open_blank_tab, open_tab, wait }
import time
import ./helpers { is_enabled, play, played_letters, title }

with test_tabs

test "a best result outlasts Undo, and the level's tab moves on from it" {
  tab = open_tab("/")
  play(tab, "dreamer find unite")
  tab.click("Undo")
  tab.reload()
  expect title(tab) == "Hatchling 1 Best: 3 words, 0 scales"
  tab.click("Drake")
  tab.click("Hatchling")
  expect title(tab) == "Hatchling 2"
}

test "a solved puzzle leads to the next" {
  tab = open_tab("/")
  play(tab, "dreamer find unite")
  tab.click("Next puzzle")
  expect title(tab) == "Hatchling 2" and tab.is_focused("Your word")
}

test "a level's last puzzle leads to no other" {
  tab = open_tab("/?sheet=hatchling-9999")
  tab.click("Solution")
  play(tab, "pioneer heel emblem")
  expect title(tab) == "Hatchling 9999 Best: 3 words, 1 scale, helped"
  expect not tab.is_visible("Next puzzle") and not is_enabled(tab, "Next sheet")
}

test "Daily leads from another day's puzzle to today's, and Back returns" {
  tab = open_blank_tab()
  wait(24h)
  tab.visit("/?sheet=daily-2027-03-01")
  each(tab.click("Daily"), tab.press_in("Daily", "enter"), tab.press_in("Daily", "space"))
  expect title(tab) == "Daily 2027-03-02"
  tab.back()
  expect title(tab) == "Daily 2027-03-01"
}

test "a click in the gap beside Daily chooses nothing" {
  tab = open_tab("/?sheet=daily-2027-02-28")
  (row, daily) = (tab.bounding_box(css("[role=tablist]")), tab.bounding_box("Daily"))
  tab.point_at(css("[role=tablist]"), daily.x - row.x - 5.0, 10.0)
  tab.pointer_down()
  tab.pointer_up()
  expect title(tab) == "Daily 2027-02-28"

  // The tab's own edge is clear of its label.
  tab.point_at("Daily", 1.0, 1.0)
  tab.pointer_down()
  tab.pointer_up()
  expect title(tab) == "Daily 2027-03-01"
}

test "the arrow keys lead from another day's puzzle to today's too" {
  tab = open_tab("/?sheet=daily-2027-02-28")
  tab.press_in("Daily", "right")
  expect title(tab) == "Doodle"
  tab.press("left")
  expect title(tab) == "Daily 2027-03-01"
}

test "Daily changes nothing when today's is open" {
  tab = open_tab("/")
  tab.click("Daily")
  tab.type("Your word", "pap")
  tab.click("Daily")
  expect title(tab) == "Daily 2027-03-01" and tab.value("Your word") == "pap"
  tab.back()
  expect title(tab) == "Hatchling 1"
}

test "the dailies go back from any day, and forward as far as today" {
  tab = open_tab("/")
  tab.click("Daily")
  tab.click("Previous sheet")
  expect title(tab) == "Daily 2027-02-28"
  tab.click("Next sheet")
  expect title(tab) == "Daily 2027-03-01"
  play(tab, "poodle amend feature plank outlaw")
  expect tab.is_visible("Every pearl!") and not tab.is_visible("Next puzzle")
  tab.visit("/?sheet=daily-2027-03-05")
  expect not is_enabled(tab, "Next sheet")
  tab.click("Previous sheet")
  expect title(tab) == "Daily 2027-03-04" and not is_enabled(tab, "Next sheet")
}

type Move =
  | click_daily
  | enter_daily
  | click_elder
  | click_doodle
  | play_word
  | sleep
  | come_back
  | follow_link
  | go_back
  | previous_sheet
  | next_sheet

fn visit(address: Str, zone: Str) -> BrowserTab {
  tab = open_blank_tab()
  tab.set_time_zone(zone)
  tab.visit(address)
  tab
}

// The title that an arrow leads to. Dates are in the same order as their text.
fn beside(title: Str, step: Int, today: Str) -> Text? {
  match title.cut(' ') {
    ("Daily", some(date)) if step < 0 or title < today =>
      "Daily {try time.Date.parse(date)?.plus_days(step)}"
    ("Hatchling" | "Elder", some(number)) => {
      next = try number.to_int() + step
      if next >= 1 { "{title.cut(' ').0} {next}" } else { none }
    }
    else => none
  }
}

// The model knows a sheet by its title. `history` has the tab's sheets, with the open one last.
test "over many days, the page shows the sheet that the player asked for, with its own words" {
  set_time_limit(5m)
  (seed, zone, offset) = each((1, "Pacific/Kiritimati", 14h), (2, "Pacific/Honolulu", -10h))
  var rng = random.new(seed), tab = visit("/", zone)
  var history: List<Text> = ["Hatchling 1"], last_played = "Hatchling 1"
  var letters = Map<Text, Text>()
  for _ in 0..150 {
    today = "Daily {time.date(Clock.now() + offset)}"
    before = history[history.size - 1]
    var chosen = copy before
    match Move.all[rng.below(Move.all.size)] {
      :click_daily => {
        tab.click("Daily")
        chosen = today
      }
      :enter_daily => {
        tab.press_in("Daily", "enter")
        chosen = today
      }
      :click_elder => {
        tab.click("Elder")
        if not before.starts_with("Elder") { chosen = "Elder 1" }
      }
      :click_doodle => {
        tab.click("Doodle")
        chosen = "Doodle"
      }
      :play_word => {
        // This word runs off along a diagonal, so it never collides or solves a puzzle.
        play(tab, "banana")
        letters.get_or_insert(before, "").add("banana")
        last_played = before
      }
      :sleep => wait(17h)
      :come_back => {
        tab.close()
        tab = visit("/", zone)
        history = [if last_played.starts_with("Daily") { today } else { last_played }]
      }
      :follow_link => {
        date = time.date(Clock.now() + offset + 24h * (rng.below(4) - 2))
        (key, linked) = if rng.below(3) == 0 {
          ("elder-7", "Elder 7")
        } else {
          ("daily-{date}", "Daily {date}")
        }

        tab.close()
        tab = visit("/?sheet={key}", zone)
        history = [linked]
      }
      :go_back => if history.size > 1 {
        tab.back()
        _ = history.pop()
      }
      :previous_sheet => if beside(before, -1, today) is some(previous) {
        tab.click("Previous sheet")
        chosen = previous
      }
      :next_sheet => if beside(before, 1, today) is some(next) {
        tab.click("Next sheet")
        chosen = next
      }
    }

    if chosen != before { history.push(chosen) }
    shown = history[history.size - 1]
    expect title(tab) == shown
    expect played_letters(tab) == (letters.get(shown) else "")
    for (arrow, step) in [("Previous sheet", -1), ("Next sheet", 1)] {
      leads_to = beside(shown, step, "Daily {time.date(Clock.now() + offset)}")
      expect is_enabled(tab, arrow) == (leads_to is not none)
    }
  }
}
