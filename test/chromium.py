"""Drives the built site in headless Chromium, for what a page test can't do, such as a pinch whose
zoom lasts. Points are pixels on the glass, at any zoom."""
import contextlib
import fcntl
import functools
import http.server
import json
import os
import shutil
import signal
import subprocess
import sys
import tempfile
import threading
import time

# Each key's name and number, by its place on the keyboard.
KEYS = {"KeyC": ("c", 67), "KeyP": ("p", 80), "ShiftLeft": ("Shift", 16),
        "ShiftRight": ("Shift", 16), "ArrowLeft": ("ArrowLeft", 37),
        "ArrowRight": ("ArrowRight", 39)}

# While `hurry` is set, each frame is a tenth of a second after the last.
HURRY = """{
    const request = requestAnimationFrame
    let ahead = 0
    window.requestAnimationFrame = f => request(now => f(now + (ahead += window.hurry ? 100 : 0)))
}"""


class Site(http.server.SimpleHTTPRequestHandler):
    def log_message(self, *_):
        pass


class Tab:
    def __init__(self, commands, replies, address):
        self.commands, self.replies, self.address = commands, replies, address
        self.unread, self.last_id, self.session = b"", 0, None
        target = self.call("Target.createTarget", url="about:blank")["targetId"]
        self.session = self.call("Target.attachToTarget", targetId=target, flatten=True)["sessionId"]

    def call(self, method, **params):
        self.last_id += 1
        command = {"id": self.last_id, "method": method, "params": params}
        if self.session:
            command["sessionId"] = self.session
        os.write(self.commands, json.dumps(command).encode() + b"\0")
        while True:
            while b"\0" not in self.unread:
                more = os.read(self.replies, 1 << 16)
                assert more, "Chromium has gone"
                self.unread += more
            text, self.unread = self.unread.split(b"\0", 1)
            reply = json.loads(text)
            if reply.get("id") == self.last_id:
                if "error" in reply:
                    raise ConnectionError(f"{method}: {reply['error']}")
                return reply["result"]

    def ask(self, expression):
        reply = self.call("Runtime.evaluate", expression=expression, returnByValue=True,
                          awaitPromise=True)
        assert "exceptionDetails" not in reply, reply
        return reply["result"].get("value")

    def wait_until(self, expression, seconds=20):
        deadline = time.monotonic() + seconds
        while True:
            # There's briefly no page to ask, as one gives way to the next.
            with contextlib.suppress(ConnectionError):
                if self.ask(f"Boolean({expression})"):
                    return
            assert time.monotonic() < deadline, f"this never came true: {expression}"
            time.sleep(0.05)

    def wait_for(self, selector):
        self.wait_until(f"document.querySelector({selector!r})")

    def has(self, selector):
        return self.ask(f"document.querySelector({selector!r}) != null")

    def wait_frames(self, count):
        for _ in range(count):
            self.ask("new Promise(requestAnimationFrame)")

    def resize(self, width, height, is_phone=False):
        self.call("Emulation.setDeviceMetricsOverride", width=width, height=height,
                  deviceScaleFactor=1, mobile=is_phone)

    def allow_hurry(self):
        """Lets `window.hurry` speed up the pages that are visited from now on."""
        self.call("Page.enable")
        self.call("Page.addScriptToEvaluateOnNewDocument", source=HURRY)

    def visit(self, path):
        self.call("Page.navigate", url=self.address + path)
        self.wait_until(f"location.pathname == {path!r} && document.readyState == 'complete'")

    def click(self, selector):
        self.wait_for(selector)
        self.ask(f"document.querySelector({selector!r}).click()")

    def begin_day(self):
        self.visit("/")
        self.click(".choices button")
        self.wait_for("#daylight")

    def key(self, code, is_down):
        key, number = KEYS[code]
        self.call("Input.dispatchKeyEvent", type="rawKeyDown" if is_down else "keyUp", key=key,
                  code=code, windowsVirtualKeyCode=number)

    def mouse(self, point, is_down, button="left"):
        self.call("Input.dispatchMouseEvent", type="mousePressed" if is_down else "mouseReleased",
                  x=point[0], y=point[1], button=button, clickCount=1)

    def touch(self, stage, *points):
        """The stage is Start, Move or End, and the points are those of all the fingers down."""
        zoom = self.zoom()
        fingers = [{"id": i, "x": x / zoom, "y": y / zoom} for i, (x, y) in enumerate(points)]
        self.call("Input.dispatchTouchEvent", type=f"touch{stage}", touchPoints=fingers)

    def finger(self, point, is_down):
        self.touch("Start", point) if is_down else self.touch("End")

    def spread(self, middle, start, end):
        """Moves two fingers sideways, from `start` to `end` pixels on each side of the middle."""
        x, y = middle
        for step in range(7):
            gap = start + (end - start) * step / 6
            self.touch("Move" if step else "Start", (x - gap, y), (x + gap, y))
            self.wait_frames(2)
        self.touch("End")
        self.wait_frames(3)

    def zoom(self):
        return self.ask("visualViewport.scale")

    def box_of(self, selector):
        """An element's left, top, right and bottom, on the glass."""
        return self.ask(f"""{{
            const box = document.querySelector({selector!r}).getBoundingClientRect()
            const {{offsetLeft: x, offsetTop: y, scale}} = visualViewport;
            [box.left - x, box.top - y, box.right - x, box.bottom - y].map(n => n * scale)
        }}""")

    def middle_of(self, selector):
        left, top, right, bottom = self.box_of(selector)
        return (left + right) / 2, (top + bottom) / 2


@contextlib.contextmanager
def open_tab():
    """Serves the site on a free port, and gives a blank tab. Both end within five minutes."""
    chromium = (os.environ.get("CHROME_PATH") or os.environ.get("CHROME")
                or shutil.which("chromium") or shutil.which("chromium-browser"))
    if not chromium:
        with open(os.environ["SKIP_FILE"], "w") as reason:
            reason.write("There's no Chromium.")
        sys.exit(0)

    signal.signal(signal.SIGALRM, lambda *_: sys.exit("This took too long."))
    signal.alarm(300)
    site = functools.partial(Site, directory=os.environ["SITE"])
    server = http.server.ThreadingHTTPServer(("127.0.0.1", 0), site)
    threading.Thread(target=server.serve_forever, daemon=True).start()

    # Chromium reads commands from descriptor 3, and replies on 4.
    (its_commands, commands), (replies, its_replies) = os.pipe(), os.pipe()
    ends = [fcntl.fcntl(end, fcntl.F_DUPFD_CLOEXEC, 10) for end in (its_commands, its_replies)]
    flags = ["--headless", "--mute-audio", "--remote-debugging-pipe",
             "--disable-background-networking"]
    if os.geteuid() == 0:
        flags.append("--no-sandbox")  # Root can't have Chromium's sandbox.

    with tempfile.TemporaryDirectory(ignore_cleanup_errors=True) as profile:
        browser = subprocess.Popen(
            [chromium, *flags, f"--user-data-dir={profile}"],
            preexec_fn=lambda: (os.dup2(ends[0], 3), os.dup2(ends[1], 4)),
            close_fds=False, stdout=subprocess.DEVNULL, stderr=subprocess.DEVNULL)
        for end in [its_commands, its_replies, *ends]:
            os.close(end)
        try:
            yield Tab(commands, replies, f"http://127.0.0.1:{server.server_port}")
        finally:
            browser.terminate()
            browser.wait()
