#!/usr/bin/env python3
"""Times Hint on the built site in Chromium. A page test can't, since its clock is simulated."""
import contextlib
import functools
import http.server
import json
import os
import shutil
import subprocess
import sys
import tempfile
import threading

LIMIT_SECONDS = 2

# Runs in the page, and times the click up to the frame that shows its answer.
TAKE_HINT = """(async () => {
  const frame = () => new Promise(done => requestAnimationFrame(() => setTimeout(done)));
  const button = () => [...document.querySelectorAll("button")].find(it => it.innerText == "Hint");
  while (!button()) await frame();
  await frame();
  const start = performance.now();
  button().click();
  await frame();
  return {
    seconds: (performance.now() - start) / 1000,
    hint: document.querySelector("#word").value,
    advises_undo: document.body.innerText.includes("Try Undo."),
    words: [...document.querySelectorAll(".played li")].map(it => it.textContent),
  };
})()"""


class Tab:
    """A tab that's driven by Chromium's DevTools protocol, over a pipe."""

    def __init__(self, chromium):
        self.chromium, self.unread, self.session = chromium, b"", {}
        target = self.call("Target.createTarget", url="about:blank")
        self.session = self.call("Target.attachToTarget", **target, flatten=True)
        self.call("Page.enable")

    def wait_for(self, is_wanted):
        while True:
            while b"\0" not in self.unread:
                self.unread += self.chromium.stdout.read(65536) or sys.exit("Chromium has quit.")
            text, self.unread = self.unread.split(b"\0", 1)
            if is_wanted(message := json.loads(text)):
                return message

    def call(self, method, **params):
        message = {"id": 1, "method": method, "params": params, **self.session}
        self.chromium.stdin.write(json.dumps(message).encode() + b"\0")
        return self.wait_for(lambda it: "id" in it)["result"]

    def visit(self, address):
        self.call("Page.navigate", url=address)
        self.wait_for(lambda it: it.get("method") == "Page.loadEventFired")

    def run(self, code):
        answer = self.call("Runtime.evaluate", expression=code, awaitPromise=True, returnByValue=True)
        return answer["result"].get("value")


class QuietFiles(http.server.SimpleHTTPRequestHandler):
    def log_message(self, *_):
        pass


@contextlib.contextmanager
def open_site(folder):
    program = os.environ.get("CHROME_PATH") or shutil.which("chromium") or "google-chrome"
    files = functools.partial(QuietFiles, directory=folder)
    server = http.server.ThreadingHTTPServer(("127.0.0.1", 0), files)
    threading.Thread(target=server.serve_forever, daemon=True).start()

    # Chromium listens on descriptor 3 and answers on 4. It can't sandbox itself when it's root.
    command = ["sh", "-c", 'exec "$@" 3<&0 4>&1 >/dev/null 2>&1', "sh", program, "--headless"]
    command += ["--remote-debugging-pipe"] + (["--no-sandbox"] if os.getuid() == 0 else [])
    with tempfile.TemporaryDirectory(ignore_cleanup_errors=True) as profile:
        command.append(f"--user-data-dir={profile}")
        with subprocess.Popen(command, 0, stdin=subprocess.PIPE, stdout=subprocess.PIPE) as chromium:
            try:
                yield Tab(chromium), f"http://127.0.0.1:{server.server_port}"
            finally:
                chromium.terminate()


def take_hint(tab, site, sheet, words):
    tab.visit(f"{site}/icon.svg")
    saved = json.dumps({"sheets": {sheet: {"words": words}}})
    tab.run(f"localStorage.setItem('paper-dragon', {json.dumps(saved)})")
    tab.visit(f"{site}/?sheet={sheet}")
    return tab.run(TAKE_HINT)


def dragons():
    yield "POTATO", "hatchling-1", ["potato"] * 200


def main():
    with open_site(os.environ["SITE"]) as (tab, site):
        for name, sheet, words in dragons():
            answer = take_hint(tab, site, sheet, words)
            said = answer["hint"] or "Undo"
            print(f"{name}, {len(words)} words, on {sheet}: {said} in {answer['seconds']:.1f} s")
            assert answer["words"] == words, "The dragon has lost words."
            assert bool(answer["hint"]) != answer["advises_undo"], "Hint didn't answer."
            assert answer["seconds"] <= LIMIT_SECONDS, "Hint was too slow."


if __name__ == "__main__":
    main()
