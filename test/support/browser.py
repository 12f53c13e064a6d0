"""Finds Chromium and serves the built page to it, for the printer and the phone."""
import http.server
import os
import shutil
import sys
import threading
from pathlib import Path

SITE = Path(os.environ["SITE"])

HELPERS = """
const find = label => document.querySelector(`[aria-label="${label}"]`);
async function control(label) {
  while (!find(label)) await new Promise(resume => setTimeout(resume, 50));
  return find(label);
}
"""


class Handler(http.server.SimpleHTTPRequestHandler):
    def __init__(self, *args):
        super().__init__(*args, directory=SITE)

    def log_message(self, *args):
        pass

    def do_GET(self):
        if self.path == "/":
            page = (SITE / "index.html").read_text("utf-8")
            self.send("text/html", page + '<script type="module" src="/steps.js"></script>')
        elif self.path == "/steps.js":
            self.send("text/javascript", HELPERS + self.server.steps)
        else:
            super().do_GET()

    def send(self, kind, text):
        self.send_response(200)
        self.send_header("Content-Type", f"{kind}; charset=utf-8")
        self.end_headers()
        self.wfile.write(text.encode())


def find_chromium():
    chromium = os.environ.get("CHROME_PATH") or shutil.which("chromium")
    if not chromium:
        skip("Chromium wasn't found.")
    return chromium


def skip(why):
    Path(os.environ["SKIP_FILE"]).write_text(why)
    sys.exit(0)


def serve(steps):
    """Serves the page with some JavaScript to run in it, until the script ends."""
    server = http.server.ThreadingHTTPServer(("127.0.0.1", 0), Handler)
    server.steps = steps
    threading.Thread(target=server.serve_forever, daemon=True).start()
    return server
