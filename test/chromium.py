"""Serves the built site, and opens it in Chromium, for the scripts beside this file."""
import contextlib
import fcntl
import functools
import http.server
import json
import os
import shutil
import subprocess
import sys
import tempfile
import threading

HELPERS = """
  const frame = () => new Promise(done => requestAnimationFrame(() => setTimeout(done)));
  const all = selector => [...document.querySelectorAll(selector)];
  const texts = selector => all(selector).map(it => it.textContent);
  const button = name => all("button").find(it => (it.ariaLabel ?? it.textContent) == name);
"""

WAIT_FOR_GAME = """
  while (!button("Album")) await frame();
  await frame();
"""


class Tab:
    """A tab that's driven by Chromium's DevTools protocol, over a pipe."""

    def __init__(self, chromium):
        self.chromium, self.unread, self.session = chromium, b"", {}
        target = self.call("Target.createTarget", url="about:blank")
        self.session = self.call("Target.attachToTarget", **target, flatten=True)
        self.call("Page.enable")

    def wait_for(self, is_wanted):
        while True:
            while b"\0" not in self.unread:
                self.unread += self.chromium.stdout.read(65536) or sys.exit("Chromium has quit.")
            text, self.unread = self.unread.split(b"\0", 1)
            if is_wanted(message := json.loads(text)):
                return message

    def call(self, method, **params):
        message = {"id": 1, "method": method, "params": params, **self.session}
        self.chromium.stdin.write(json.dumps(message).encode() + b"\0")
        return self.wait_for(lambda it: "id" in it)["result"]

    def visit(self, address):
        self.call("Page.navigate", url=address)
        self.wait_for(lambda it: it.get("method") == "Page.loadEventFired")

    def press(self, key, text=""):
        self.call("Input.dispatchKeyEvent", type="keyDown", key=key, text=text)
        self.call("Input.dispatchKeyEvent", type="keyUp", key=key)

    def run(self, code):
        options = {"awaitPromise": True, "returnByValue": True}
        answer = self.call("Runtime.evaluate", expression=code, **options)
        assert "exceptionDetails" not in answer, answer
        return answer["result"].get("value")

    def wait_for_game(self):
        """Waits until the game has been drawn, with any change that's just been made."""
        self.run(f"(async () => {{ {HELPERS} {WAIT_FOR_GAME} }})()")

    def run_in_game(self, body):
        """Runs a function's body, which can use HELPERS, once the game has been drawn."""
        self.wait_for_game()
        return self.run(f"(async () => {{ {HELPERS} {body} }})()")

    def leave_saved(self, site, games):
        """Leaves just these games in storage for the next visit, or nothing if there are none."""
        # Only a page of the site can reach its storage. The icon is one that doesn't run the game.
        self.visit(f"{site}/icon.svg")
        self.run("localStorage.clear()")
        if games:
            text = json.dumps({"sheets": games})
            self.run(f"localStorage.setItem('paper-dragon', {json.dumps(text)})")


class QuietFiles(http.server.SimpleHTTPRequestHandler):
    def log_message(self, *_):
        pass


@contextlib.contextmanager
def open_site(folder):
    program = os.environ.get("CHROME_PATH") or shutil.which("chromium") or "google-chrome"
    files = functools.partial(QuietFiles, directory=folder)
    server = http.server.ThreadingHTTPServer(("127.0.0.1", 0), files)
    threading.Thread(target=server.serve_forever, daemon=True).start()

    # Chromium listens on descriptor 3 and answers on 4. It can't sandbox itself when it's root.
    command = ["sh", "-c", 'exec "$@" 3<&0 4>&1 >/dev/null 2>&1', "sh", program, "--headless"]
    command += ["--remote-debugging-pipe"] + (["--no-sandbox"] if os.getuid() == 0 else [])
    with open(__file__) as lock, tempfile.TemporaryDirectory(ignore_cleanup_errors=True) as profile:
        # The scripts are started together. They take turns, so that none slows one that's timing.
        fcntl.flock(lock, fcntl.LOCK_EX)
        command.append(f"--user-data-dir={profile}")
        pipes = {"stdin": subprocess.PIPE, "stdout": subprocess.PIPE, "bufsize": 0}
        with subprocess.Popen(command, **pipes) as chromium:
            try:
                yield Tab(chromium), f"http://127.0.0.1:{server.server_port}"
            finally:
                chromium.terminate()
