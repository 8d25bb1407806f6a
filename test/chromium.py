"""Opens the built site in Chromium, for the two things that a page test can't set: the browser's
font, and a clipboard that refuses."""
import contextlib
import functools
import http.server
import json
import os
import shutil
import signal
import subprocess
import sys
import tempfile
import threading
import time


class QuietHandler(http.server.SimpleHTTPRequestHandler):
    def log_message(self, *_):
        pass


class Tab:
    def __init__(self, browser, origin):
        self.browser, self.origin = browser, origin
        self.session, self.calls, self.unread = {}, 0, b""
        target = self.call("Target.createTarget", url="about:blank")
        self.session = self.call("Target.attachToTarget", flatten=True, **target)
        self.call("Page.enable")

    def call(self, method, **params):
        """Makes one call of the DevTools protocol, and passes over any events."""
        self.calls += 1
        request = {"id": self.calls, "method": method, "params": params, **self.session}
        self.browser.stdin.write(json.dumps(request).encode() + b"\0")
        self.browser.stdin.flush()
        while True:
            while b"\0" not in self.unread:
                self.unread += self.browser.stdout.read1() or sys.exit("Chromium has stopped.")
            message, self.unread = self.unread.split(b"\0", 1)
            reply = json.loads(message)
            if reply.get("id") == self.calls:
                assert "error" not in reply, reply
                return reply["result"]

    def run(self, script):
        reply = self.call(
            "Runtime.evaluate", expression=script, awaitPromise=True, returnByValue=True
        )
        assert "exceptionDetails" not in reply, reply
        return reply["result"].get("value")

    def wait_until(self, condition):
        deadline = time.monotonic() + 30
        while not self.run(f"Boolean({condition})"):
            assert time.monotonic() < deadline, f"This never came true: {condition}"
            time.sleep(0.05)

    def settle(self):
        """Waits for the page to be drawn, and for anything that's sliding in to arrive."""
        for _ in range(2):
            self.run("new Promise(requestAnimationFrame)")
        self.wait_until(
            "document.getAnimations().every(it => it.playState != 'running'"
            " || it.effect.getComputedTiming().endTime == Infinity)"
        )

    def set_screen(self, width, height, font):
        self.call("Page.setFontSizes", fontSizes={"standard": font})
        self.call(
            "Emulation.setDeviceMetricsOverride",
            width=width, height=height, deviceScaleFactor=1, mobile=False,
        )
        self.settle()

    def open_link(self, day, code):
        """Opens routines in a browser that has none saved, and returns their link."""
        self.run("if (location.protocol == 'http:') localStorage.clear()")
        link = f"{self.origin}/?day={day}&plan={code}"
        self.call("Page.navigate", url=link)
        cards = len(code.replace("-", ""))
        self.wait_until(
            f"!location.search && document.querySelectorAll('.routine .words').length == {cards}"
        )
        self.settle()
        return link

    def press(self, label):
        self.run(f"document.querySelector({json.dumps(f'[aria-label={label!r}]')}).click()")
        self.settle()


@contextlib.contextmanager
def open_tab():
    program = os.environ.get("CHROME_PATH") or shutil.which("chromium")
    if not program:
        with open(os.environ["SKIP_FILE"], "w") as reason:
            reason.write("It needs Chromium.")
        sys.exit()

    signal.signal(signal.SIGALRM, lambda *_: sys.exit("This took over five minutes."))
    signal.alarm(300)
    handler = functools.partial(QuietHandler, directory=os.environ["SITE"])
    server = http.server.ThreadingHTTPServer(("127.0.0.1", 0), handler)
    threading.Thread(target=server.serve_forever, daemon=True).start()
    with tempfile.TemporaryDirectory(ignore_cleanup_errors=True) as profile:
        flags = ["--headless", "--remote-debugging-pipe", f"--user-data-dir={profile}"]
        if os.environ.get("STET_NO_BROWSER_SANDBOX") == "1":
            flags.append("--no-sandbox")

        # Chromium reads calls from descriptor 3, writes replies to 4, and quits when 3 is closed.
        command = ["sh", "-c", 'exec "$@" 3<&0 4>&1 </dev/null >/dev/null 2>&1', "sh", program]
        pipes = {"stdin": subprocess.PIPE, "stdout": subprocess.PIPE}
        with subprocess.Popen(command + flags, **pipes) as browser:
            try:
                yield Tab(browser, f"http://127.0.0.1:{server.server_port}")
            finally:
                browser.terminate()
