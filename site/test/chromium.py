"""Plays the built site in a real Chromium, for what a page test can't see or do."""
import contextlib
import functools
import http.server
import json
import os
import shutil
import signal
import socket
import subprocess
import sys
import tempfile
import threading
import time

BUSY = "[data-habit=toil]"
CHILDHOOD = [{"choose": "toil"}] * 3
SKIPPED_BEND = ["pinch"] + ["open_door", {"reply": "own_up"}] * 3 + ["leave_kitchen"]
NEAR_THE_SEA = CHILDHOOD + SKIPPED_BEND * 7
AT_SEA = NEAR_THE_SEA + ["sail", {"answer": "let_drop"}, "end_call"]


def expect(found, wanted):
    if found != wanted:
        sys.exit(f"The game showed {found!r}, and should have shown {wanted!r}.")


class Site(http.server.SimpleHTTPRequestHandler):
    def log_message(self, *_):
        pass


class Browser:
    """One tab, in a profile that outlasts `kill` and `quit`."""

    def __init__(self, origin, profile):
        self.origin, self.profile = origin, profile
        self.start()

    def start(self):
        chromium = os.environ.get("CHROME_PATH") or shutil.which("chromium")
        if not chromium:
            sys.exit("This needs chromium on the PATH, or CHROME_PATH.")
        # Chromium won't start its sandbox for root.
        flags = ["--no-sandbox"] if os.geteuid() == 0 else []
        self.pipe, theirs = socket.socketpair()
        self.pipe.settimeout(120)
        self.unread, self.session = b"", {}
        # It takes commands on descriptor 3, and answers on 4.
        self.process = subprocess.Popen(
            ["sh", "-c", 'exec "$@" 3<&0 4<&0', "sh", chromium, *flags, "--headless",
             "--remote-debugging-pipe", f"--user-data-dir={self.profile}"],
            stdin=theirs,
            stderr=subprocess.DEVNULL,
            start_new_session=True,
        )
        theirs.close()
        tab = self.send("Target.createTarget", url="about:blank")
        self.session = self.send("Target.attachToTarget", flatten=True, **tab)
        self.send("Page.enable")
        self.send("Emulation.setDeviceMetricsOverride",
                  width=1280, height=800, deviceScaleFactor=1, mobile=False)

    def kill(self):
        os.killpg(self.process.pid, signal.SIGKILL)
        self.process.wait()
        self.pipe.close()

    def quit(self):
        self.send("Browser.close")
        self.process.wait()
        self.pipe.close()

    def send(self, method, **params):
        command = {"id": 1, "method": method, "params": params, **self.session}
        self.pipe.sendall(json.dumps(command).encode() + b"\0")
        while True:
            while b"\0" not in self.unread:
                self.unread += self.pipe.recv(1 << 20) or sys.exit("Chromium has gone.")
            text, self.unread = self.unread.split(b"\0", 1)
            message = json.loads(text)
            if "error" in message:
                sys.exit(f"{method} failed: {message['error']}")
            if "id" in message:
                return message["result"]

    def run(self, script):
        answer = self.send("Runtime.evaluate", expression=script, returnByValue=True, awaitPromise=True)
        if "exceptionDetails" in answer:
            sys.exit(f"{script} failed: {answer['result']}")
        return answer["result"].get("value")

    def wait_for(self, selector):
        deadline = time.monotonic() + 60
        while not self.run(f"!!document.querySelector({json.dumps(selector)})"):
            if time.monotonic() > deadline:
                sys.exit(f"The page never showed {selector}.")
            time.sleep(0.02)

    def visit(self, path="/", until=".panel h2"):
        self.send("Page.navigate", url=self.origin + path)
        self.wait_for(until)

    def before_each_page(self, script):
        self.send("Page.addScriptToEvaluateOnNewDocument", source=script)

    def store_in_former_place(self, moves, has_promises=True):
        """Leaves a life for the game to open, if it has saved none in the current place.

        The former place is a plain key of localStorage, which a script can write. How the current
        one is laid out is Stet's own business, and may change.
        """
        self.visit("/icon.svg", until="svg")
        save = json.dumps({"seed": 1, "has_promises": has_promises, "moves": moves})
        self.run(f"localStorage.setItem('life', {json.dumps(save)})")

    def press(self, selector):
        """Pauses, so that the press isn't a quick one, and then clicks the first match."""
        self.wait_for(selector)
        time.sleep(0.6)
        self.run(f"document.querySelector({json.dumps(selector)}).click()")

    def text(self, selector):
        return self.run(
            f"[...document.querySelectorAll({json.dumps(selector)})].map(it => it.textContent).join(' | ')")


@contextlib.contextmanager
def browser():
    site = functools.partial(Site, directory=os.environ["SITE"])
    with http.server.ThreadingHTTPServer(("127.0.0.1", 0), site) as server:
        threading.Thread(target=server.serve_forever, daemon=True).start()
        with tempfile.TemporaryDirectory(ignore_cleanup_errors=True) as profile:
            opened = Browser(f"http://127.0.0.1:{server.server_port}", profile)
            try:
                yield opened
            finally:
                opened.kill()
                server.shutdown()
