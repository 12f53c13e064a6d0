"""Prints the built page with Chromium, for the scripts in test/."""
import http.server
import os
import shutil
import subprocess
import sys
import tempfile
import threading
from pathlib import Path

SITE = Path(os.environ["SITE"])

HELPERS = """
const find = label => document.querySelector(`[aria-label="${label}"]`);
async function control(label) {
  while (!find(label)) await new Promise(resume => setTimeout(resume, 50));
  return find(label);
}
"""


class Handler(http.server.SimpleHTTPRequestHandler):
    def __init__(self, *args):
        super().__init__(*args, directory=SITE)

    def log_message(self, *args):
        pass

    def do_GET(self):
        if self.path == "/":
            page = (SITE / "index.html").read_text("utf-8")
            self.send("text/html", page + '<script type="module" src="/steps.js"></script>')
        elif self.path == "/steps.js":
            self.send("text/javascript", HELPERS + self.server.steps)
        else:
            super().do_GET()

    def send(self, kind, text):
        self.send_response(200)
        self.send_header("Content-Type", f"{kind}; charset=utf-8")
        self.end_headers()
        self.wfile.write(text.encode())


def find_chromium():
    chromium = os.environ.get("CHROME_PATH") or shutil.which("chromium")
    if not chromium:
        skip("Chromium wasn't found.")
    return chromium


def skip(why):
    Path(os.environ["SKIP_FILE"]).write_text(why)
    sys.exit(0)


def serve(steps):
    """Serves the page with some JavaScript to run in it, until the script ends."""
    server = http.server.ThreadingHTTPServer(("127.0.0.1", 0), Handler)
    server.steps = steps
    threading.Thread(target=server.serve_forever, daemon=True).start()
    return server


def print_after(steps):
    """Runs some JavaScript in the page, and then prints it. Returns the browser's log and the PDF."""
    chromium, server = find_chromium(), serve(steps)
    with tempfile.TemporaryDirectory(ignore_cleanup_errors=True) as folder:
        pdf = Path(folder, "sheet.pdf")
        command = [
            chromium,
            "--headless",
            "--no-sandbox",  # It won't start in a container otherwise, and it opens only this page.
            "--enable-logging=stderr",
            "--virtual-time-budget=30000",
            "--no-pdf-header-footer",
            f"--user-data-dir={folder}",
            f"--print-to-pdf={pdf}",
            f"http://127.0.0.1:{server.server_port}/",
        ]
        log = subprocess.run(command, capture_output=True, text=True, timeout=120).stderr
        server.shutdown()
        if not pdf.exists():
            sys.exit(f"{log}\nNothing was printed.")
        return log, pdf.read_bytes()
