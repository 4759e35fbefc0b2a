"""Plays the built site in a Chromium whose canvases are drawn by its graphics process.

A page test can't restart that process, so this drives the browser through DevTools. The page only
gets the frames that a script gives it, so the same steps always give the same game.
"""
import functools
import http.server
import json
import os
import shutil
import subprocess
import sys
import tempfile
import threading
import time

# The GPU is drawn in software, so the machine needn't have one.
FLAGS = """--headless --remote-debugging-pipe --disable-background-networking --mute-audio
    --use-gl=angle --use-angle=swiftshader --enable-unsafe-swiftshader --enable-gpu
    --ignore-gpu-blocklist --enable-gpu-rasterization --disable-gpu-process-crash-limit""".split()

HELPERS = """
window.test = { now: 0, waiting: [], losses: 0, returns: 0 };
window.requestAnimationFrame = then => test.waiting.push(then);
addEventListener("contextlost", () => test.losses++, true);
addEventListener("contextrestored", () => test.returns++, true);
test.play = async (frames, ms) => {
  for (let i = 0; i < frames; i++) {
    test.now += ms;
    for (const then of test.waiting.splice(0)) then(test.now);
    await new Promise(then => setTimeout(then));
  }
};
test.decode = async png => {
  const image = await createImageBitmap(new Blob([Uint8Array.from(atob(png), c => c.charCodeAt())]));
  const pen = new OffscreenCanvas(image.width, image.height)
    .getContext("2d", { willReadFrequently: true });
  pen.drawImage(image, 0, 0);
  return pen.getImageData(0, 0, image.width, image.height).data;
};
test.difference = async (...pngs) => {
  const [one, other] = await Promise.all(pngs.map(test.decode));
  return one.reduce((worst, level, i) => Math.max(worst, Math.abs(level - other[i])), 0);
};
"""


class QuietHandler(http.server.SimpleHTTPRequestHandler):
    def log_message(self, *_):
        pass


def find_chromium():
    names = [os.environ.get("CHROME"), os.environ.get("CHROME_PATH")]
    for name in names + ["chromium", "chromium-browser", "google-chrome"]:
        if name and shutil.which(name):
            return shutil.which(name)
    sys.exit("This needs Chromium, on the PATH or in CHROME_PATH.")


class Tab:
    """A browser of its own, on the first screen of a link to Vestibule 1."""

    def __enter__(self):
        handler = functools.partial(QuietHandler, directory=os.environ["SITE"])
        self.server = http.server.ThreadingHTTPServer(("127.0.0.1", 0), handler)
        threading.Thread(target=self.server.serve_forever, daemon=True).start()

        self.profile = tempfile.TemporaryDirectory(ignore_cleanup_errors=True)
        command = [find_chromium(), *FLAGS, f"--user-data-dir={self.profile.name}"]
        if os.environ.get("STET_NO_BROWSER_SANDBOX") or os.geteuid() == 0:
            command.append("--no-sandbox")

        # DevTools listens on descriptor 3 and answers on 4. The browser ends when those close.
        self.browser = subprocess.Popen(
            ["sh", "-c", 'exec "$@" 3<&0 4>&1 >/dev/null 2>&1', "sh", *command],
            stdin=subprocess.PIPE,
            stdout=subprocess.PIPE,
        )
        self.last_id, self.unread, self.session = 0, b"", {}
        target = self.call("Target.createTarget", url="about:blank")
        self.session = self.call("Target.attachToTarget", **target, flatten=True)
        self.call("Page.enable")
        self.call("Page.addScriptToEvaluateOnNewDocument", source=HELPERS)
        screen = dict(width=740, height=480, deviceScaleFactor=1, mobile=False)
        self.call("Emulation.setDeviceMetricsOverride", **screen)
        port = self.server.server_port
        self.call("Page.navigate", url=f"http://127.0.0.1:{port}/?hall=vestibule&seed=1")
        self.wait_until("window.test?.waiting.length > 0")
        self.play(1)
        return self

    def __exit__(self, *_):
        self.browser.communicate(timeout=60)
        self.server.shutdown()
        self.profile.cleanup()

    def call(self, method, **params):
        self.last_id += 1
        request = dict(id=self.last_id, method=method, params=params)
        if not method.startswith("Browser."):
            request.update(self.session)
        self.browser.stdin.write(json.dumps(request).encode() + b"\0")
        self.browser.stdin.flush()
        while True:
            while b"\0" not in self.unread:
                more = self.browser.stdout.read1()
                assert more, "the browser has gone"
                self.unread += more
            message, self.unread = self.unread.split(b"\0", 1)
            reply = json.loads(message)
            if reply.get("id") == self.last_id:
                assert "result" in reply, reply
                return reply["result"]

    def evaluate(self, code):
        reply = self.call("Runtime.evaluate", expression=code, awaitPromise=True, returnByValue=True)
        assert "exceptionDetails" not in reply, reply
        return reply["result"].get("value")

    def wait_until(self, condition):
        deadline = time.monotonic() + 60
        while not self.evaluate(condition):
            assert time.monotonic() < deadline, f"this never came true: {condition}"
            time.sleep(0.02)

    def play(self, frames, ms=100):
        self.evaluate(f"test.play({frames}, {ms})")

    def reset_graphics(self, meanwhile=lambda: None):
        """Waits until the browser gives the canvas back. No time passes in the game.

        Returns whether `meanwhile` was over before then, which it may not be on a busy machine.
        """
        returns = self.evaluate("test.returns")
        self.call("Browser.crashGpuProcess")
        self.wait_until(f"test.play(1, 0).then(() => test.losses > {returns})")
        meanwhile()
        was_late = self.evaluate("test.returns") > returns
        self.wait_until(f"test.play(1, 0).then(() => test.returns > {returns})")
        return not was_late

    def key(self, kind, letter):
        self.call("Input.dispatchKeyEvent", type=kind, key=letter, code=f"Key{letter.upper()}")

    def press(self, letters, frames=0):
        for letter in letters:
            self.key("keyDown", letter)
        self.play(frames)
        for letter in letters:
            self.key("keyUp", letter)

    def mouse(self, kind, pixel):
        x, y = pixel
        self.call("Input.dispatchMouseEvent", type=kind, x=x, y=y, button="left", clickCount=1)

    def box(self, selector, text=""):
        return self.evaluate(f"""[...document.querySelectorAll({json.dumps(selector)})]
            .find(it => it.textContent.includes({json.dumps(text)}))
            .getBoundingClientRect().toJSON()""")

    def texts(self, selector):
        found = f"[...document.querySelectorAll({json.dumps(selector)})]"
        return self.evaluate(f"{found}.map(it => it.textContent)")

    def click(self, label):
        box = self.box("button", label)
        middle = (box["x"] + box["width"] / 2, box["y"] + box["height"] / 2)
        self.mouse("mousePressed", middle)
        self.mouse("mouseReleased", middle)

        # The next press mustn't be taken for the second half of a double click.
        time.sleep(0.6)

    def pixel_of(self, place):
        """Places are in tiles. The Vestibule is 8 by 5, and has a margin of 0.55."""
        box = self.box("canvas")
        scale = min(box["width"] / 9.1, box["height"] / 6.1)
        return (
            box["x"] + box["width"] / 2 + (place[0] - 4) * scale,
            box["y"] + box["height"] / 2 + (place[1] - 2.5) * scale,
        )

    def drag(self, start, end):
        self.mouse("mousePressed", self.pixel_of(start))
        self.mouse("mouseMoved", self.pixel_of(end))
        self.mouse("mouseReleased", self.pixel_of(end))

    def tap(self, place):
        self.drag(place, place)

    def picture(self):
        """What the screen shows of the hall, without any time passing in the game."""
        self.play(1, ms=0)
        box = self.box("canvas")
        clip = {name: box[name] for name in ["x", "y", "width", "height"]}
        return self.call("Page.captureScreenshot", clip=dict(clip, scale=1))["data"]

    def difference(self, one, other):
        """The most that any pixel's red, green or blue differs between two pictures, up to 255."""
        return self.evaluate(f"test.difference('{one}', '{other}')")
