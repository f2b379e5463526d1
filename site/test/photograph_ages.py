#!/usr/bin/env python3
"""Reads the age under each photograph of all seven kitchens, in the built site.

A page test can only read a canvas's pixels, which depend on the machine's fonts. So this opens the
site in Chromium with a script that overhears the words as they're drawn.
"""
import http.server
import json
import os
import queue
import shutil
import signal
import subprocess
import sys
import tempfile
import threading

AGES = [
    (14, 16, 18), (21, 23, 25), (28, 31, 33), (36, 39, 43), (47, 50, 53), (57, 59, 62), (66, 69, 73),
]
PHOTOGRAPHS = ["The left photograph", "The middle photograph", "The right photograph"]

CHILDHOOD = [{"choose": "toil"}] * 3
SKIPPED_BEND = ["pinch"] + ["open_door", {"reply": "own_up"}] * 3 + ["leave_kitchen"]
SAVES = [
    json.dumps({"seed": 1, "moves": CHILDHOOD + SKIPPED_BEND * i + ["pinch"]})
    for i in range(len(AGES))
]

# Opens each save in turn, and posts its kitchen's first frame of words, each with the name of the
# button that lies over it.
LISTENER = f"const saves = {json.dumps(SAVES)};" + """
const number = Number(location.search.slice(1));
localStorage.setItem("life", saves[number]);

const drawn = [];
const { fillText } = CanvasRenderingContext2D.prototype;
CanvasRenderingContext2D.prototype.fillText = function (text, x, y) {
  fillText.call(this, text, x, y);
  if (this.canvas.id !== "kitchen") return;
  const point = this.getTransform().transformPoint({ x, y });
  const box = this.canvas.getBoundingClientRect();
  const scale = box.width / this.canvas.width;
  const button = document.elementFromPoint(box.x + point.x * scale, box.y + point.y * scale);
  if (drawn.push([button?.ariaLabel, text]) === 1) queueMicrotask(report);
};

async function report() {
  await fetch("/drawn", { method: "POST", body: JSON.stringify(drawn) });
  if (number + 1 < saves.length) location.search = number + 1;
}
"""

reports = queue.Queue()


class Site(http.server.SimpleHTTPRequestHandler):
    def __init__(self, *args):
        super().__init__(*args, directory=os.environ["SITE"])

    def do_GET(self):
        if self.path == "/listener.js":
            self.reply("text/javascript", LISTENER)
        elif self.path.startswith("/?"):
            with open(os.path.join(self.directory, "index.html"), encoding="utf-8") as index:
                page = index.read().replace("<head>", '<head><script src="/listener.js"></script>')
            self.reply("text/html", page)
        else:
            super().do_GET()

    def do_POST(self):
        reports.put(json.loads(self.rfile.read(int(self.headers["Content-Length"]))))
        self.reply("text/plain", "")

    def reply(self, content_type, text):
        self.send_response(200)
        self.send_header("Content-Type", f"{content_type}; charset=utf-8")
        self.end_headers()
        self.wfile.write(text.encode())

    def log_message(self, *_):
        pass


def read_kitchens(port, profile):
    chromium = os.environ.get("CHROME_PATH") or shutil.which("chromium")
    if not chromium:
        sys.exit("This needs chromium on the PATH, or CHROME_PATH.")
    # Chromium won't start its sandbox for root.
    flags = ["--no-sandbox"] if os.geteuid() == 0 else []
    browser = subprocess.Popen(
        [chromium, *flags, "--headless", "--window-size=1280,800", f"--user-data-dir={profile}",
         f"http://127.0.0.1:{port}/?0"],
        stderr=subprocess.DEVNULL,
        start_new_session=True,
    )
    try:
        return [reports.get(timeout=120) for _ in AGES]
    except queue.Empty:
        sys.exit("A kitchen drew no words.")
    finally:
        os.killpg(browser.pid, signal.SIGKILL)
        browser.wait()


server = http.server.ThreadingHTTPServer(("127.0.0.1", 0), Site)
threading.Thread(target=server.serve_forever, daemon=True).start()
with tempfile.TemporaryDirectory(ignore_cleanup_errors=True) as folder:
    kitchens = read_kitchens(server.server_port, folder)

for ages, drawn in zip(AGES, kitchens):
    expected = [[photograph, f"Aged {age}"] for photograph, age in zip(PHOTOGRAPHS, ages)]
    if drawn != expected:
        sys.exit(f"A kitchen drew {drawn}, and should have drawn {expected}.")
