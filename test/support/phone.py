"""Opens the built page on a phone's screen in Chromium, and touches it in real time."""
import json
import subprocess
import tempfile
import time
from contextlib import contextmanager

from .browser import find_chromium, serve


class Phone:
    def __init__(self, process):
        self.process, self.session = process, {}
        target = self.call("Target.createTarget", url="about:blank")
        self.session = self.call("Target.attachToTarget", flatten=True, **target)
        screen = dict(width=390, height=800, deviceScaleFactor=1, mobile=True)
        self.call("Emulation.setDeviceMetricsOverride", **screen)
        self.call("Emulation.setTouchEmulationEnabled", enabled=True)

    def call(self, method, **params):
        """Makes one call of the DevTools protocol, whose messages each end with a zero byte."""
        call = {"id": 1, "method": method, "params": params, **self.session}
        self.process.stdin.write(json.dumps(call).encode() + b"\0")
        self.process.stdin.flush()
        while True:
            message = b""
            while (byte := self.process.stdout.read(1)) not in (b"\0", b""):
                message += byte
            if "id" in (reply := json.loads(message)):
                return reply["result"]

    def evaluate(self, code):
        reply = self.call("Runtime.evaluate", expression=code, returnByValue=True)
        return reply["result"].get("value")

    def wait_for(self, code):
        deadline = time.monotonic() + 30
        while not self.evaluate(code):
            assert time.monotonic() < deadline, f"This never came true: {code}"
            time.sleep(0.05)

    def touch(self, kind, *points, **params):
        fingers = [{"x": x, "y": y} for x, y in points]
        self.call("Input.dispatchTouchEvent", type=f"touch{kind}", touchPoints=fingers, **params)


@contextmanager
def open_phone(steps):
    """Runs some JavaScript in the page, which has to set `window.is_ready`."""
    chromium, server = find_chromium(), serve(steps)
    with tempfile.TemporaryDirectory(ignore_cleanup_errors=True) as folder:
        # Chromium takes its calls on descriptor 3, and answers on 4.
        command = [
            "sh", "-c", 'exec "$@" 3<&0 4>&1 >/dev/null 2>&1', "sh",
            chromium, "--headless", "--no-sandbox", "--remote-debugging-pipe",
            f"--user-data-dir={folder}",
        ]
        with subprocess.Popen(command, stdin=subprocess.PIPE, stdout=subprocess.PIPE) as process:
            try:
                phone = Phone(process)
                phone.call("Page.navigate", url=f"http://127.0.0.1:{server.server_port}/")
                phone.wait_for("window.is_ready")
                yield phone
            finally:
                process.terminate()
                server.shutdown()
