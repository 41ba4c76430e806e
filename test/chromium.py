"""Opens the built site in a real Chromium, for the scripts in this folder."""
import contextlib
import functools
import http.server
import json
import os
import shutil
import signal
import subprocess
import sys
import tempfile
import threading
import time


class QuietHandler(http.server.SimpleHTTPRequestHandler):
    def log_message(self, *_):
        pass


def serve_site():
    """Returns the site's address. The script then has two minutes to finish."""
    signal.signal(signal.SIGALRM, lambda *_: sys.exit("This took over two minutes."))
    signal.alarm(120)
    handler = functools.partial(QuietHandler, directory=os.environ["SITE"])
    server = http.server.ThreadingHTTPServer(("127.0.0.1", 0), handler)
    threading.Thread(target=server.serve_forever, daemon=True).start()
    return f"http://127.0.0.1:{server.server_port}/"


@contextlib.contextmanager
def new_tab(*flags):
    with tempfile.TemporaryDirectory(ignore_cleanup_errors=True) as profile:
        with contextlib.closing(Tab(profile, flags)) as tab:
            yield tab


class Tab:
    """A tab in a new Chromium, which reads DevTools messages from file 3 and writes to file 4."""

    def __init__(self, profile, more_flags):
        named = os.environ.get("CHROME_PATH") or os.environ.get("CHROME")
        program = named or shutil.which("chromium") or shutil.which("google-chrome")
        if not program:
            sys.exit("Chromium wasn't found. Set CHROME_PATH.")
        flags = ["--headless", "--disable-background-networking", "--remote-debugging-pipe"]
        flags += [f"--user-data-dir={profile}", *more_flags]
        if os.environ.get("STET_NO_BROWSER_SANDBOX") == "1":
            flags.append("--no-sandbox")
        self.process = subprocess.Popen(
            ["sh", "-c", 'exec "$@" 3<&0 4>&1 >/dev/null 2>&1', "sh", program, *flags],
            stdin=subprocess.PIPE,
            stdout=subprocess.PIPE,
        )
        self.session = {}
        target = self.call("Target.createTarget", url="about:blank")
        self.session = self.call("Target.attachToTarget", flatten=True, **target)

    def call(self, method, **params):
        message = {"id": 1, "method": method, "params": params, **self.session}
        self.process.stdin.write(json.dumps(message).encode() + b"\0")
        self.process.stdin.flush()
        while True:
            reply = json.loads(b"".join(iter(self.read_byte, b"\0")))
            if "id" in reply:
                return reply["result"]

    def read_byte(self):
        return self.process.stdout.read(1) or sys.exit("Chromium stopped.")

    def visit(self, address, first_script):
        self.call("Page.enable")
        self.call("Page.addScriptToEvaluateOnNewDocument", source=first_script)
        self.call("Page.navigate", url=address)

    def evaluate(self, expression):
        return self.call("Runtime.evaluate", expression=expression)["result"].get("value")

    def wait_until(self, condition):
        deadline = time.monotonic() + 30
        while not self.evaluate(f"Boolean({condition})"):
            if time.monotonic() > deadline:
                sys.exit(f"This never came true: {condition}")
            time.sleep(0.1)

    def click(self, label):
        buttons = "[...document.querySelectorAll('button')]"
        button = f"{buttons}.find(button => button.innerText.trim() == '{label}')"
        self.wait_until(button)
        self.evaluate(f"{button}.click()")

    def close(self):
        self.process.stdin.close()  # Chromium quits when its pipe is closed.
        self.process.wait()
