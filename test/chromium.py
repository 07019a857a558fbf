"""Drives the built site in Chromium, for what a page test can't set or see."""
import base64
import contextlib
import functools
import http.server
import json
import os
import shutil
import subprocess
import tempfile
import threading
import time

from pictures import decode_png

KEYS = {" ": 32, "ArrowRight": 39, "Enter": 13, "Escape": 27, "Tab": 9}


class QuietHandler(http.server.SimpleHTTPRequestHandler):
    def log_message(self, *_):
        pass


@contextlib.contextmanager
def open_tab(width, height, has_touch=False):
    """Serves the site on the loopback address, and opens it in a fresh profile."""
    handler = functools.partial(QuietHandler, directory=os.environ["SITE"])
    server = http.server.ThreadingHTTPServer(("127.0.0.1", 0), handler)
    threading.Thread(target=server.serve_forever, daemon=True).start()
    chromium = os.environ.get("CHROME_PATH") or os.environ.get("CHROME") or shutil.which("chromium")
    with tempfile.TemporaryDirectory(ignore_cleanup_errors=True) as profile:
        # Chromium takes commands on file 3, answers on file 4, and stops when they're closed.
        command = ["sh", "-c", 'exec "$@" 3<&0 4>&1 >/dev/null 2>&1', "sh", chromium, "--headless"]
        flags = ["--no-sandbox", "--remote-debugging-pipe", f"--user-data-dir={profile}"]
        pipes = {"stdin": subprocess.PIPE, "stdout": subprocess.PIPE}
        with subprocess.Popen(command + flags, **pipes) as browser:
            yield Tab(browser, f"http://127.0.0.1:{server.server_port}/", width, height, has_touch)
    server.shutdown()


class Tab:
    def __init__(self, browser, address, width, height, has_touch):
        self.browser, self.address, self.has_touch, self.session = browser, address, has_touch, {}
        target = self.call("Target.createTarget", url="about:blank")
        self.session = self.call("Target.attachToTarget", flatten=True, **target)
        screen = {"width": width, "height": height, "deviceScaleFactor": 1, "mobile": has_touch}
        self.call("Emulation.setDeviceMetricsOverride", **screen)
        self.call("Emulation.setTouchEmulationEnabled", enabled=has_touch)
        self.call("Page.navigate", url=address)
        self.wait_until("document.querySelector('canvas')?.hasAttribute('width')")

    def call(self, method, **params):
        """Sends a command of the DevTools protocol, and returns its result."""
        message = {"id": 1, "method": method, "params": params, **self.session}
        self.browser.stdin.write(json.dumps(message).encode() + b"\0")
        self.browser.stdin.flush()
        while True:
            text = bytearray()
            while (byte := self.browser.stdout.read(1)) != b"\0":
                assert byte, "Chromium has stopped"
                text += byte
            reply = json.loads(text)
            if "id" in reply:
                assert "result" in reply, reply
                return reply["result"]

    def evaluate(self, script):
        reply = self.call("Runtime.evaluate", expression=script, awaitPromise=True, returnByValue=True)
        assert "exceptionDetails" not in reply, reply
        return reply["result"].get("value")

    def wait_until(self, condition):
        deadline = time.monotonic() + 30
        while not self.evaluate(condition):
            assert time.monotonic() < deadline, f"this never came true: {condition}"
            time.sleep(0.05)

    def settle(self):
        """Waits for the page to be drawn, and for longer than a double press takes."""
        self.evaluate("new Promise(done => setTimeout(() => requestAnimationFrame(done), 600))")

    def boxes(self, selector):
        """Returns the left, top, right and bottom of each match, in the window's pixels."""
        return self.evaluate(
            f"""[...document.querySelectorAll({selector!r})]
                .map(part => part.getBoundingClientRect())
                .map(box => [box.left, box.top, box.right, box.bottom].map(Math.round))"""
        )

    def pictures(self, selector, margin=0):
        """Returns the rows of pixels that the window shows at each match, and `margin` round it."""
        boxes = self.boxes(selector)
        assert boxes, f"nothing matches {selector}"
        x, y = (min(box[side] for box in boxes) - margin for side in (0, 1))
        x_end, y_end = (max(box[side] for box in boxes) + margin for side in (2, 3))
        clip = {"x": x, "y": y, "width": x_end - x, "height": y_end - y, "scale": 1}
        screenshot = self.call("Page.captureScreenshot", clip=clip, optimizeForSpeed=True)
        rows = decode_png(base64.b64decode(screenshot["data"]))
        return [
            [
                row[left - x - margin : right - x + margin]
                for row in rows[top - y - margin : bottom - y + margin]
            ]
            for left, top, right, bottom in boxes
        ]

    def canvas_color(self, point):
        """Reads the canvas's own pixel, under a point of the window."""
        return self.evaluate(
            f"""{{
                const canvas = document.querySelector("canvas");
                const box = canvas.getBoundingClientRect();
                const x = ({point["x"]} - box.x) * canvas.width / box.width;
                const y = ({point["y"]} - box.y) * canvas.height / box.height;
                [...canvas.getContext("2d").getImageData(x, y, 1, 1).data.slice(0, 3)]
            }}"""
        )

    def texts(self, selector):
        return self.evaluate(
            f"[...document.querySelectorAll({selector!r})].map(part => part.innerText.trim())"
        )

    def choose(self, value):
        """Picks an option of the page's one select."""
        self.evaluate(
            f"""{{
                const select = document.querySelector("select");
                select.value = {value!r};
                select.dispatchEvent(new Event("change", {{ bubbles: true }}))
            }}"""
        )

    def click(self, label, button="left"):
        self.click_on(
            f"""[...document.querySelectorAll("button")]
                .find(button => (button.ariaLabel ?? button.innerText).trim() == {label!r})""",
            button,
        )

    def click_on(self, script, button="left"):
        """Scrolls to the script's element, and clicks or taps whatever is at its middle."""
        point = self.evaluate(
            f"""{{
                const part = {script};
                part.scrollIntoView({{ block: "nearest" }});
                const box = part.getBoundingClientRect();
                ({{ x: box.x + box.width / 2, y: box.y + box.height / 2 }})
            }}"""
        )
        self.click_at(point, button)

    def click_at(self, point, button="left"):
        if self.has_touch:
            self.call("Input.dispatchTouchEvent", type="touchStart", touchPoints=[point])
            self.call("Input.dispatchTouchEvent", type="touchEnd", touchPoints=[])
        else:
            for kind in ["mousePressed", "mouseReleased"]:
                self.call("Input.dispatchMouseEvent", type=kind, button=button, clickCount=1, **point)

            # A button is brighter for as long as the mouse is over it.
            self.call("Input.dispatchMouseEvent", type="mouseMoved", x=0, y=0)
        self.settle()

    def press(self, *keys):
        for key in keys:
            names = {"key": key, "windowsVirtualKeyCode": KEYS[key]}
            self.call("Input.dispatchKeyEvent", type="keyDown", text="\r" * (key == "Enter"), **names)
            self.call("Input.dispatchKeyEvent", type="keyUp", **names)
        self.settle()
