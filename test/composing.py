#!/usr/bin/env python3
"""Types through an input method, on the built site in Chromium. A page test has none."""
import os
import random
import sys

sys.dont_write_bytecode = True
from chromium import open_site


class Player:
    """Starts on a sheet, with nothing saved."""

    def __init__(self, tab, site, sheet="doodle"):
        self.tab, self.address = tab, f"{site}/?sheet={sheet}"
        tab.leave_saved(site, {})
        self.reload()

    def reload(self):
        self.tab.visit(self.address)
        self.tab.wait_for_game()

    def compose(self, *stages):
        for text in stages:
            caret = {"selectionStart": len(text), "selectionEnd": len(text)}
            self.tab.call("Input.imeSetComposition", text=text, **caret)

    def insert(self, text):
        """Commits this in place of what's being composed, or else puts it in as a paste does."""
        self.tab.call("Input.insertText", text=text)

    def click(self, name):
        """This leaves the focus in the field, as a tap on some phones does."""
        self.tab.run_in_game(f"button({name!r}).click()")

    def texts(self, selector):
        return self.tab.run_in_game(f"return texts({selector!r})")

    def sees(self):
        """The played words, and what's in the field, which a solved puzzle hasn't got."""
        field = self.tab.run_in_game("return all('#word')[0]?.value")
        return " ".join(self.texts(".played li")), field


def expect(found, wanted):
    assert found == wanted, f"Expected {wanted}, but found {found}."


def a_phrase_is_played_once(tab, site):
    player = Player(tab, site)
    player.compose("paper")
    expect(player.texts("#board .letter.draft"), list("paper"))
    player.compose("paper tiger")
    expect(player.sees(), ("", "paper tiger"))
    player.insert("paper tiger")
    expect(player.sees(), ("paper", "tiger"))
    player.reload()
    expect(player.sees(), ("paper", ""))


def a_phrase_can_earn_a_best(tab, site):
    player = Player(tab, site, "hatchling-1")
    player.compose("bleaker", "bleaker find", "bleaker find abide")
    player.insert("bleaker find abide")
    expect(player.sees(), ("bleaker find", "abide"))
    tab.press("Enter", text="\r")
    expect(player.texts(".sheet-title small"), ["Best: 3 words, 0 scales"])


def a_guess_that_is_withdrawn_plays_nothing(tab, site):
    player = Player(tab, site)
    player.compose("man", "man go")
    player.insert("mango")
    expect(player.sees(), ("", "mango"))


def an_input_event_after_the_end_plays_nothing_more(tab, site):
    """Chromium sends none, so these events are made by hand."""
    player = Player(tab, site)
    player.compose("paper tiger")
    tab.run_in_game("""
      const field = all("#word")[0], bubbles = true;
      field.dispatchEvent(new CompositionEvent("compositionend", {bubbles}));
      field.dispatchEvent(new InputEvent("input", {bubbles, inputType: "insertCompositionText"}));
    """)
    expect(player.sees(), ("paper", "tiger"))


def hint_takes_the_place_of_what_is_being_composed(tab, site):
    player = Player(tab, site, "hatchling-1")
    player.compose("paper tiger")
    player.click("Hint")
    expect(player.sees(), ("", "dreamer"))
    tab.press("Enter", text="\r")
    expect(player.sees(), ("dreamer", ""))


def undo_drops_what_is_being_composed(tab, site):
    player = Player(tab, site)
    player.insert("cat ")
    player.compose("paper tiger")
    expect(player.sees(), ("cat", "paper tiger"))
    player.click("Undo")
    expect(player.sees(), ("", ""))


PIECES = ["paper", "Tiger", "car", "pet", "flame", "purée", "zz", "a", "-", "日本"]


def phrase(rng):
    spaces = [" ", " ", " ", "", "\u3000"]
    return "".join(rng.choice(PIECES) + rng.choice(spaces) for _ in range(rng.randint(1, 3)))


def sessions():
    """Each has a draft, the part of it that's selected, what's composed, and what's committed."""
    yield "", [0, 0], ["paper"], "paper"
    yield "", [0, 0], ["carpet"], "car pet"
    yield "dragon", [3, 3], [" "], " "
    yield "car", [3, 3], [" pet "], ""
    rng = random.Random(1)
    for _ in range(12):
        draft = rng.choice(["", "", "car", "paper"])
        selection = sorted(rng.choice([0, 2, len(draft), len(draft)]) for _ in range(2))
        guesses = [phrase(rng) for _ in range(rng.randint(1, 3))]
        yield draft, selection, guesses, rng.choice([guesses[-1], phrase(rng)])


def composing_does_what_pasting_does(tab, site, draft, selection, guesses, text):
    def begin(stages):
        player = Player(tab, site)
        player.insert(draft)
        tab.run_in_game(f"all('#word')[0].setSelectionRange(...{selection})")
        player.compose(*stages)
        expect(tab.run("localStorage.getItem('paper-dragon')"), None)
        return player

    def outcome(player):
        return player.sees(), player.texts("#advice, #board .letter")

    print(f"{draft!r} at {selection}: composing {guesses}, and committing {text!r}")
    player = begin([])
    player.insert(text)
    pasted = outcome(player)
    player.click("Fold")
    folded = outcome(player)

    player = begin(guesses)
    player.insert(text)
    expect(outcome(player), pasted)

    player = begin(guesses + [text])
    player.click("Fold")
    expect(outcome(player), folded)


def main():
    with open_site(os.environ["SITE"]) as (tab, site):
        a_phrase_is_played_once(tab, site)
        a_phrase_can_earn_a_best(tab, site)
        a_guess_that_is_withdrawn_plays_nothing(tab, site)
        an_input_event_after_the_end_plays_nothing_more(tab, site)
        hint_takes_the_place_of_what_is_being_composed(tab, site)
        undo_drops_what_is_being_composed(tab, site)
        for session in sessions():
            composing_does_what_pasting_does(tab, site, *session)


if __name__ == "__main__":
    main()
