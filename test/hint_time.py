#!/usr/bin/env python3
"""Times Hint on the built site in Chromium. A page test can't, since its clock is simulated."""
import math
import os
import random
import sys
from collections import ChainMap

sys.dont_write_bytecode = True
from chromium import open_site

LIMIT_SECONDS = 2

# Runs in the page, and times the click up to the frame that shows its answer.
TAKE_HINT = """
  const start = performance.now();
  button("Hint").click();
  await frame();
  return {
    seconds: (performance.now() - start) / 1000,
    hint: all("#word")[0].value,
    advises_undo: document.body.innerText.includes("Try Undo."),
    words: texts(".played li"),
  };
"""


def take_hint(tab, site, sheet, words):
    tab.leave_saved(site, {sheet: {"words": words}})
    tab.visit(f"{site}/?sheet={sheet}")
    return tab.run_in_game(TAKE_HINT)


def fold(letters, head, word):
    """The corners that a word would write on, and the head after it, or None if it collides."""
    x, y, dx, dy = head
    written = {}
    for letter in word:
        x, y = x + dx, y + dy
        if written.setdefault((x, y), letters.get((x, y), letter)) != letter:
            return None
        dx, dy = (dy, -dx) if letter in "aeiou" else (-dy, dx)
    return written, (x, y, dx, dy)


def grow(rng, vocabulary, count, rate):
    """Of some words that fit, it takes the one whose end rates highest, and backs out of traps."""
    words, states = [], [({(0, 0): " "}, (0, 0, 1, 0))]
    while len(words) < count:
        letters, head = states[-1]
        tried = [(word, fold(letters, head, word)) for word in rng.sample(vocabulary, 150)]
        fits = [(word, *folded) for word, folded in tried if folded]

        # Only the last word may leave the head with no straight way out.
        if len(words) < count - 1:
            fits = [it for it in fits if fold(ChainMap(it[1], letters), it[2], "-a" * 4)]
        if not fits:
            kept = max(0, len(words) - rng.randint(1, 8))
            words, states = words[:kept], states[: kept + 1]
            continue
        done = len(words) / count
        word, written, head = max(fits, key=lambda it: rate(done, *it[2][:2]) + 6 * rng.random())
        words.append(word)
        states.append((letters | written, head))
    return words


# Each rates a place for the head, given how much of the dragon has been grown.
SHAPES = {
    "straight": lambda done, x, y: x + y,
    "out and back": lambda done, x, y: x + y if done < 0.45 else -abs(x + 3) - abs(y),
    "round": lambda done, x, y: x * math.cos(done * math.tau) + y * math.sin(done * math.tau),
}


def dragons():
    yield "POTATO", "hatchling-1", ["potato"] * 200
    with open("site/src/words/added/others.txt") as file:
        every_word = file.read().split()
    vocabularies = {
        "short": [word for word in every_word if len(word) <= 6],
        "long": [word for word in every_word if len(word) >= 11],
    }
    rng = random.Random(1)
    for shape, rate in SHAPES.items():
        for size, vocabulary in vocabularies.items():
            for count in [2, 10, 50, 200]:
                sheet = rng.choice(["hatchling", "drake", "elder"]) + f"-{rng.randint(1, 99)}"
                yield f"{shape} and {size}", sheet, grow(rng, vocabulary, count, rate)


def main():
    with open_site(os.environ["SITE"]) as (tab, site):
        for name, sheet, words in dragons():
            answer = take_hint(tab, site, sheet, words)
            said = answer["hint"] or "Undo"
            print(f"{name}, {len(words)} words, on {sheet}: {said} in {answer['seconds']:.1f} s")
            assert answer["words"] == words, "The dragon has lost words."
            assert bool(answer["hint"]) != answer["advises_undo"], "Hint didn't answer."
            assert answer["seconds"] <= LIMIT_SECONDS, "Hint was too slow."


if __name__ == "__main__":
    main()
