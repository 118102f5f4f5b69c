#!/usr/bin/env python3
"""Times Hint on the built site in Chromium. A page test can't, since its clock is simulated."""
import contextlib
import functools
import http.server
import json
import math
import os
import random
import shutil
import subprocess
import sys
import tempfile
import threading
from collections import ChainMap

LIMIT_SECONDS = 2

# Runs in the page, and times the click up to the frame that shows its answer.
TAKE_HINT = """(async () => {
  const frame = () => new Promise(done => requestAnimationFrame(() => setTimeout(done)));
  const button = () => [...document.querySelectorAll("button")].find(it => it.innerText == "Hint");
  while (!button()) await frame();
  await frame();
  const start = performance.now();
  button().click();
  await frame();
  return {
    seconds: (performance.now() - start) / 1000,
    hint: document.querySelector("#word").value,
    advises_undo: document.body.innerText.includes("Try Undo."),
    words: [...document.querySelectorAll(".played li")].map(it => it.textContent),
  };
})()"""


class Tab:
    """A tab that's driven by Chromium's DevTools protocol, over a pipe."""

    def __init__(self, chromium):
        self.chromium, self.unread, self.session = chromium, b"", {}
        target = self.call("Target.createTarget", url="about:blank")
        self.session = self.call("Target.attachToTarget", **target, flatten=True)
        self.call("Page.enable")

    def wait_for(self, is_wanted):
        while True:
            while b"\0" not in self.unread:
                self.unread += self.chromium.stdout.read(65536) or sys.exit("Chromium has quit.")
            text, self.unread = self.unread.split(b"\0", 1)
            if is_wanted(message := json.loads(text)):
                return message

    def call(self, method, **params):
        message = {"id": 1, "method": method, "params": params, **self.session}
        self.chromium.stdin.write(json.dumps(message).encode() + b"\0")
        return self.wait_for(lambda it: "id" in it)["result"]

    def visit(self, address):
        self.call("Page.navigate", url=address)
        self.wait_for(lambda it: it.get("method") == "Page.loadEventFired")

    def run(self, code):
        options = {"awaitPromise": True, "returnByValue": True}
        answer = self.call("Runtime.evaluate", expression=code, **options)
        assert "exceptionDetails" not in answer, answer
        return answer["result"].get("value")


class QuietFiles(http.server.SimpleHTTPRequestHandler):
    def log_message(self, *_):
        pass


@contextlib.contextmanager
def open_site(folder):
    program = os.environ.get("CHROME_PATH") or shutil.which("chromium") or "google-chrome"
    files = functools.partial(QuietFiles, directory=folder)
    server = http.server.ThreadingHTTPServer(("127.0.0.1", 0), files)
    threading.Thread(target=server.serve_forever, daemon=True).start()

    # Chromium listens on descriptor 3 and answers on 4. It can't sandbox itself when it's root.
    command = ["sh", "-c", 'exec "$@" 3<&0 4>&1 >/dev/null 2>&1', "sh", program, "--headless"]
    command += ["--remote-debugging-pipe"] + (["--no-sandbox"] if os.getuid() == 0 else [])
    with tempfile.TemporaryDirectory(ignore_cleanup_errors=True) as profile:
        command.append(f"--user-data-dir={profile}")
        pipes = {"stdin": subprocess.PIPE, "stdout": subprocess.PIPE, "bufsize": 0}
        with subprocess.Popen(command, **pipes) as chromium:
            try:
                yield Tab(chromium), f"http://127.0.0.1:{server.server_port}"
            finally:
                chromium.terminate()


def take_hint(tab, site, sheet, words):
    tab.visit(f"{site}/icon.svg")
    saved = json.dumps({"sheets": {sheet: {"words": words}}})
    tab.run(f"localStorage.setItem('paper-dragon', {json.dumps(saved)})")
    tab.visit(f"{site}/?sheet={sheet}")
    return tab.run(TAKE_HINT)


def fold(letters, head, word):
    """The corners that a word would write on, and the head after it, or None if it collides."""
    x, y, dx, dy = head
    written = {}
    for letter in word:
        x, y = x + dx, y + dy
        if written.setdefault((x, y), letters.get((x, y), letter)) != letter:
            return None
        dx, dy = (dy, -dx) if letter in "aeiou" else (-dy, dx)
    return written, (x, y, dx, dy)


def grow(rng, vocabulary, count, rate):
    """Of some words that fit, it takes the one whose end rates highest, and backs out of traps."""
    words, states = [], [({(0, 0): " "}, (0, 0, 1, 0))]
    while len(words) < count:
        letters, head = states[-1]
        tried = [(word, fold(letters, head, word)) for word in rng.sample(vocabulary, 150)]
        fits = [(word, *folded) for word, folded in tried if folded]

        # Only the last word may leave the head with no straight way out.
        if len(words) < count - 1:
            fits = [it for it in fits if fold(ChainMap(it[1], letters), it[2], "-a" * 4)]
        if not fits:
            kept = max(0, len(words) - rng.randint(1, 8))
            words, states = words[:kept], states[: kept + 1]
            continue
        done = len(words) / count
        word, written, head = max(fits, key=lambda it: rate(done, *it[2][:2]) + 6 * rng.random())
        words.append(word)
        states.append((letters | written, head))
    return words


# Each rates a place for the head, given how much of the dragon has been grown.
SHAPES = {
    "straight": lambda done, x, y: x + y,
    "out and back": lambda done, x, y: x + y if done < 0.45 else -abs(x + 3) - abs(y),
    "round": lambda done, x, y: x * math.cos(done * math.tau) + y * math.sin(done * math.tau),
}


def dragons():
    yield "POTATO", "hatchling-1", ["potato"] * 200
    with open("site/src/words/added/others.txt") as file:
        every_word = file.read().split()
    vocabularies = {
        "short": [word for word in every_word if len(word) <= 6],
        "long": [word for word in every_word if len(word) >= 11],
    }
    rng = random.Random(1)
    for shape, rate in SHAPES.items():
        for size, vocabulary in vocabularies.items():
            for count in [2, 10, 50, 200]:
                sheet = rng.choice(["hatchling", "drake", "elder"]) + f"-{rng.randint(1, 99)}"
                yield f"{shape} and {size}", sheet, grow(rng, vocabulary, count, rate)


def main():
    with open_site(os.environ["SITE"]) as (tab, site):
        for name, sheet, words in dragons():
            answer = take_hint(tab, site, sheet, words)
            said = answer["hint"] or "Undo"
            print(f"{name}, {len(words)} words, on {sheet}: {said} in {answer['seconds']:.1f} s")
            assert answer["words"] == words, "The dragon has lost words."
            assert bool(answer["hint"]) != answer["advises_undo"], "Hint didn't answer."
            assert answer["seconds"] <= LIMIT_SECONDS, "Hint was too slow."


if __name__ == "__main__":
    main()
