#!/usr/bin/env python3
"""Times the album on the built site in Chromium, with 1,000 solved puzzles."""
import os
import sys
from datetime import date, timedelta

sys.dont_write_bytecode = True
from chromium import open_site

LIMIT_SECONDS = 1
EACH_GROUP = 250
PAGE_SIZE = 8

READ_ROUTE = """
  button("Solution").click();
  await frame();
  return texts("ol.route li");
"""

OPEN_ALBUM = """
  const start = performance.now();
  button("Album").click();
  await frame();
  return {
    seconds: (performance.now() - start) / 1000,
    counts: texts(".album hgroup p"),
    dragons: all(".album polyline").length,
  };
"""


def solved(words):
    best = {"words": words, "is_helped": True, "at_ms": 1_800_000_000_000}
    game = {"words": words, "is_helped": True, "given": words}
    return game | {"fewest_words": len(words), "best_solve": best}


def groups():
    for level in ["hatchling", "drake", "elder"]:
        yield [f"{level}-{i + 1}" for i in range(EACH_GROUP)]
    yield [f"daily-{date(2027, 1, 9) - timedelta(i)}" for i in range(EACH_GROUP)]


def main():
    with open_site(os.environ["SITE"]) as (tab, site):
        # Reading every route would take minutes, so the later pages borrow their words.
        games = {}
        for keys in groups():
            for i, key in enumerate(keys):
                if i < PAGE_SIZE:
                    tab.visit(f"{site}/?sheet={key}")
                    route = tab.run_in_game(READ_ROUTE)
                games[key] = solved(route)

        tab.leave_saved(site, games)

        # The machine may be busy, so it takes the quickest of three fresh visits.
        answers = []
        for _ in range(3):
            tab.visit(f"{site}/")
            answers.append(tab.run_in_game(OPEN_ALBUM))
        answer = min(answers, key=lambda it: it["seconds"])
        print(f"The album opened in {answer['seconds']:.2f} s, with {len(games)} solved puzzles.")
        assert answer["counts"] == [f"{EACH_GROUP} solved, 0 under par"] * 4, answer
        assert answer["dragons"] == 4 * PAGE_SIZE, answer
        assert answer["seconds"] <= LIMIT_SECONDS, "The album was too slow."


if __name__ == "__main__":
    main()
