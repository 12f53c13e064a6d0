#!/usr/bin/env python3
"""Prints the built page while a date is being typed, and reads the other dates on the sheet.

A page test can't do this. Its set_printing hides the field, which saves the date, whereas a real
print leaves the focus where it is.
"""
import http.server
import os
import re
import shutil
import subprocess
import sys
import tempfile
import threading
from pathlib import Path

SITE = Path(os.environ["SITE"])

STEPS = """
const find = label => document.querySelector(`[aria-label="${label}"]`);
async function control(label) {
  while (!find(label)) await new Promise(resume => setTimeout(resume, 50));
  return find(label);
}

(await control("Drop MATH 221")).click();
const field = await control("Date of Drop MATH 221");
field.focus();
field.dispatchEvent(new KeyboardEvent("keydown", { key: "0", bubbles: true }));
field.value = "2027-01-20";
field.dispatchEvent(new Event("input", { bubbles: true }));
addEventListener("beforeprint", () => {
  const first_bill = document.querySelector(".dates-table tbody td:last-child");
  console.log(`printed <${first_bill.textContent}>`);
});
"""

# Both drops would then be refunded in full: 8,400 + 145 + 425 + 1,380 - 2,000.
EXPECTED = "$8,350.00"


class Handler(http.server.SimpleHTTPRequestHandler):
    def __init__(self, *args):
        super().__init__(*args, directory=SITE)

    def log_message(self, *args):
        pass

    def do_GET(self):
        if self.path == "/":
            page = (SITE / "index.html").read_text("utf-8")
            self.send("text/html", page + '<script type="module" src="/steps.js"></script>')
        elif self.path == "/steps.js":
            self.send("text/javascript", STEPS)
        else:
            super().do_GET()

    def send(self, kind, text):
        self.send_response(200)
        self.send_header("Content-Type", f"{kind}; charset=utf-8")
        self.end_headers()
        self.wfile.write(text.encode())


chromium = os.environ.get("CHROME_PATH") or shutil.which("chromium")
if not chromium:
    Path(os.environ["SKIP_FILE"]).write_text("Chromium wasn't found.")
    sys.exit(0)

server = http.server.ThreadingHTTPServer(("127.0.0.1", 0), Handler)
threading.Thread(target=server.serve_forever, daemon=True).start()
with tempfile.TemporaryDirectory(ignore_cleanup_errors=True) as folder:
    command = [
        chromium,
        "--headless",
        "--no-sandbox",  # It won't start in a container otherwise, and it opens only this page.
        "--enable-logging=stderr",
        "--virtual-time-budget=30000",
        f"--user-data-dir={folder}",
        f"--print-to-pdf={folder}/sheet.pdf",
        f"http://127.0.0.1:{server.server_port}/",
    ]
    log = subprocess.run(command, capture_output=True, text=True, timeout=120).stderr

printed = re.findall(r"printed <(.*?)>", log)
if printed != [EXPECTED]:
    sys.exit(f"{log}\nThe first of the other dates should be {EXPECTED}, but was {printed}.")
