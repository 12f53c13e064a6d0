"""Prints the built page with Chromium, for the scripts in test/."""
import subprocess
import sys
import tempfile
from pathlib import Path

from .browser import find_chromium, serve


def print_after(steps):
    """Runs some JavaScript in the page, and then prints it. Returns the browser's log and the PDF."""
    chromium, server = find_chromium(), serve(steps)
    with tempfile.TemporaryDirectory(ignore_cleanup_errors=True) as folder:
        pdf = Path(folder, "sheet.pdf")
        command = [
            chromium,
            "--headless",
            "--no-sandbox",  # It won't start in a container otherwise, and it opens only this page.
            "--enable-logging=stderr",
            "--virtual-time-budget=30000",
            "--no-pdf-header-footer",
            f"--user-data-dir={folder}",
            f"--print-to-pdf={pdf}",
            f"http://127.0.0.1:{server.server_port}/",
        ]
        log = subprocess.run(command, capture_output=True, text=True, timeout=120).stderr
        server.shutdown()
        if not pdf.exists():
            sys.exit(f"{log}\nNothing was printed.")
        return log, pdf.read_bytes()
