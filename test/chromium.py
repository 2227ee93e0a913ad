"""Drives the built page in Chromium, for what a page test can't set up or see: the browser's font
size, high contrast, the pixels on the screen, and a restart of the graphics process."""
import contextlib
import fcntl
import functools
import http.server
import json
import os
import shutil
import subprocess
import tempfile
import threading
import time

CELLS = [column + row for row in "1234567" for column in "ABCDEFG"]
LINEAR = [(level / 255) ** 2.2 for level in range(256)]


class Files(http.server.SimpleHTTPRequestHandler):
    def log_message(self, *_):
        pass


class Browser:
    """Serves the site that's in SITE to a new Chromium, and stops both afterward."""

    def __enter__(self):
        files = functools.partial(Files, directory=os.environ["SITE"])
        self.server = http.server.ThreadingHTTPServer(("127.0.0.1", 0), files)
        threading.Thread(target=self.server.serve_forever, daemon=True).start()
        self.profile = tempfile.mkdtemp()
        program = os.environ.get("CHROME_PATH") or shutil.which("chromium") or "google-chrome"
        sandbox = ["--no-sandbox"] if os.environ.get("STET_NO_BROWSER_SANDBOX") == "1" else []

        # It reads commands from descriptor 3, answers on 4, and quits when 3 is closed.
        (its_input, commands), (answers, its_output) = os.pipe(), os.pipe()

        def connect():
            ends = [fcntl.fcntl(end, fcntl.F_DUPFD, 5) for end in (its_input, its_output)]
            os.dup2(ends[0], 3)
            os.dup2(ends[1], 4)

        self.process = subprocess.Popen(
            [program, "--headless", "--remote-debugging-pipe", f"--user-data-dir={self.profile}"]
            + ["--disable-frame-rate-limit"] + sandbox,
            preexec_fn=connect, close_fds=False,
            stdout=subprocess.DEVNULL, stderr=subprocess.DEVNULL,
        )
        os.close(its_input)
        os.close(its_output)
        self.commands, self.answers, self.unread = open(commands, "wb"), answers, b""
        self.sent = 0
        return self

    def __exit__(self, *_):
        self.commands.close()
        self.process.wait()
        self.server.shutdown()
        shutil.rmtree(self.profile, ignore_errors=True)

    def call(self, method, session=None, **params):
        self.sent += 1
        command = {"id": self.sent, "method": method, "params": params}
        if session:
            command["sessionId"] = session
        self.commands.write(json.dumps(command).encode() + b"\0")
        self.commands.flush()
        while True:
            while b"\0" not in self.unread:
                more = os.read(self.answers, 1 << 20)
                assert more, "Chromium has quit"
                self.unread += more
            text, self.unread = self.unread.split(b"\0", 1)
            answer = json.loads(text)
            if answer.get("id") == self.sent:
                assert "error" not in answer, f"{method}: {answer['error']}"
                return answer["result"]

    @contextlib.contextmanager
    def tab(self, gate, width=1366, height=900, font_size=16, has_touch=False, contrast=None):
        """A new player's tab. `contrast` is "dark" or "light", for forced colors in that theme."""
        context = self.call("Target.createBrowserContext")
        target = self.call("Target.createTarget", url="about:blank", **context)
        tab = Tab(self, self.call("Target.attachToTarget", flatten=True, **target)["sessionId"])
        tab.call("Page.enable")
        tab.call("Page.setFontSizes", fontSizes={"standard": font_size})
        tab.call("Emulation.setTouchEmulationEnabled", enabled=has_touch)
        tab.call(
            "Emulation.setDeviceMetricsOverride",
            width=width, height=height, deviceScaleFactor=1, mobile=has_touch,
        )

        # With no animations, nothing has to be waited out before it's looked at.
        media = {"prefers-reduced-motion": "reduce"}
        if contrast:
            media |= {"forced-colors": "active", "prefers-color-scheme": contrast}
        features = [{"name": name, "value": value} for name, value in media.items()]
        tab.call("Emulation.setEmulatedMedia", features=features)
        tab.call("Page.navigate", url=f"http://127.0.0.1:{self.server.server_port}/?gate={gate}")
        assert becomes_true(lambda: tab.count("#trial")), "the page didn't load"
        tab.settle()
        yield tab
        self.call("Target.disposeBrowserContext", **context)


class Tab:
    """Each `target` is a CSS selector."""

    def __init__(self, browser, session):
        self.call = lambda method, **params: browser.call(method, session, **params)

    def run(self, script):
        answer = self.call(
            "Runtime.evaluate", expression=script, returnByValue=True, awaitPromise=True
        )
        assert "exceptionDetails" not in answer, answer["result"].get("description")
        return answer["result"].get("value")

    def each(self, target, script):
        """What the script gives for each match, which it calls `it`."""
        return self.run(f"[...document.querySelectorAll({json.dumps(target)})].map(it => {script})")

    def settle(self):
        self.run("new Promise(done => requestAnimationFrame(() => requestAnimationFrame(done)))")

    def count(self, target):
        return len(self.each(target, "0"))

    def texts(self, target):
        return self.each(target, "it.innerText")

    def boxes(self, target):
        """Where each match is on the screen, which on a phone may show only part of the window."""
        return self.each(target, """{
            const {x, y, width, height} = it.getBoundingClientRect()
            const {offsetLeft, offsetTop} = visualViewport
            return new DOMRect(x - offsetLeft, y - offsetTop, width, height).toJSON()
        }""")

    def box(self, target):
        [box] = self.boxes(target)
        return box

    def middle(self, target):
        box = self.box(target)
        return box["x"] + box["width"] / 2, box["y"] + box["height"] / 2

    def scroll_to(self, target, edge="nearest"):
        self.each(target, f"it.scrollIntoView({{block: '{edge}', behavior: 'instant'}})")
        self.settle()

    def mouse(self, kind, x, y):
        self.call("Input.dispatchMouseEvent", type=kind, x=x, y=y, button="left", clickCount=1)
        self.settle()

    def touch(self, kind, *point):
        points = [{"x": point[0], "y": point[1]}] if point else []
        self.call("Input.dispatchTouchEvent", type=kind, touchPoints=points)
        self.settle()

    def click(self, *targets):
        for target in targets:
            self.scroll_to(target)
            point = self.middle(target)
            self.mouse("mousePressed", *point)
            self.mouse("mouseReleased", *point)

    def drag(self, start, end):
        self.mouse("mousePressed", *start)
        self.mouse("mouseMoved", *end)
        self.mouse("mouseReleased", *end)

    def cell_box(self, target, cell):
        """Where a cell, such as "B3", is on a plate."""
        box, (row, column) = self.box(target), divmod(CELLS.index(cell), 7)
        side = box["width"] / 7
        x, y = box["x"] + side * column, box["y"] + side * row
        return {"x": x, "y": y, "width": side, "height": side}

    def point_in(self, target, cell):
        box = self.cell_box(target, cell)
        return box["x"] + box["width"] / 2, box["y"] + box["height"] / 2

    def brightness(self, box):
        """How bright each pixel in that part of the screen is, from 0 to 1 as WCAG measures it."""
        x, y = self.run("[scrollX, scrollY]")
        clip = {**box, "x": box["x"] + x, "y": box["y"] + y, "scale": 1}
        png = self.call("Page.captureScreenshot", clip=clip, optimizeForSpeed=True)["data"]
        channels = self.run(f"""createImageBitmap(new Blob([Uint8Array.fromBase64("{png}")]))
            .then(image => {{
                const pen = new OffscreenCanvas(image.width, image.height).getContext("2d")
                pen.drawImage(image, 0, 0)
                return [...pen.getImageData(0, 0, image.width, image.height).data]
            }})""")
        return [
            0.2126 * LINEAR[red] + 0.7152 * LINEAR[green] + 0.0722 * LINEAR[blue]
            for red, green, blue in zip(channels[0::4], channels[1::4], channels[2::4])
        ]

    def punched(self, plate="#trial"):
        return self.each(f"{plate} [aria-pressed=true]", "it.ariaLabel")


def becomes_true(condition, seconds=30):
    deadline = time.monotonic() + seconds
    while not condition():
        if time.monotonic() > deadline:
            return False
        time.sleep(0.1)
    return True
