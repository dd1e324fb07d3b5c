#!/usr/bin/env python3
"""Looks at the built page with forced colors on, which a page test has no way to ask for."""
import base64
import functools
import http.server
import json
import os
import shutil
import subprocess
import tempfile
import threading
import time
import zlib


class QuietHandler(http.server.SimpleHTTPRequestHandler):
    def log_message(self, *_):
        pass


class Tab:
    """A tab of Chromium, driven through its debugging pipe."""

    def __init__(self, chromium):
        self.chromium, self.calls, self.session = chromium, 0, {}
        target = self.call("Target.createTarget", url="about:blank")
        self.session = self.call("Target.attachToTarget", flatten=True, **target)

    def call(self, method, **params):
        self.calls += 1
        request = {"id": self.calls, "method": method, "params": params, **self.session}
        self.chromium.stdin.write(json.dumps(request).encode() + b"\0")
        self.chromium.stdin.flush()
        while True:
            reply = json.loads(b"".join(iter(lambda: self.chromium.stdout.read(1) or b"\0", b"\0")))
            if reply.get("id") == self.calls:
                assert "result" in reply, reply
                return reply["result"]

    def evaluate(self, script):
        reply = self.call("Runtime.evaluate", expression=script, returnByValue=True)
        assert "exceptionDetails" not in reply, reply
        return reply["result"].get("value")

    def boxes(self, selector):
        """Waits for a match, and says where each one comes to rest."""
        matches = "document.getAnimations().forEach(animation => animation.finish());"
        matches += f"[...document.querySelectorAll({selector!r})]"
        for _ in range(600):
            if found := self.evaluate(matches + ".map(e => e.getBoundingClientRect().toJSON())"):
                return found
            time.sleep(0.1)
        raise AssertionError(f"nothing matches {selector}")

    def click(self, label):
        selector = f'button[aria-label="{label}"]'
        self.boxes(selector)
        self.evaluate(f"document.querySelector({selector!r}).click()")

    def color_at(self, box, across=0.5):
        """The color on the screen, halfway down a box and this far across it."""
        x, y = int(box["x"] + across * box["width"]), int(box["y"] + box["height"] / 2)
        clip = {"x": x, "y": y, "width": 1, "height": 1, "scale": 1}
        png = base64.b64decode(self.call("Page.captureScreenshot", clip=clip)["data"])
        return only_pixel(png)


def only_pixel(png):
    at, packed = 8, b""
    while at < len(png):
        size = int.from_bytes(png[at:at + 4], "big")
        if png[at + 4:at + 8] == b"IDAT":
            packed += png[at + 8:at + 8 + size]
        at += size + 12
    return tuple(zlib.decompress(packed)[1:4])


def open_page(chromium, address, scheme, forced="active"):
    tab = Tab(chromium)
    media = {"forced-colors": forced, "prefers-color-scheme": scheme, "prefers-reduced-motion": "reduce"}
    tab.call("Emulation.setEmulatedMedia", features=[{"name": k, "value": v} for k, v in media.items()])
    tab.call("Page.navigate", url=address)
    tab.click("Show the air")
    return tab


SWATCHES = [
    (240, 69, 58), (255, 200, 32), (47, 125, 246), (47, 193, 90), (255, 98, 171), (255, 138, 31),
    (146, 87, 240),
]


def check_the_key_and_the_swatches(tab):
    [heat], [bar] = tab.boxes(".pressure-key .heat"), tab.boxes(".pressure-key .bar")
    assert len({tab.color_at(heat, tenths / 10) for tenths in range(1, 10)}) == 9, "the key is blank"
    assert tab.color_at(bar) == (229, 23, 77), "the key has no color for blocked"

    tab.click("Name and color")
    for place, label in [(2, "Blue"), (0, "Red")]:
        tab.click(label)
        tab.boxes(f'[aria-label="{label}"][aria-pressed=true]')
        swatches = tab.boxes(".swatches button")
        assert [tab.color_at(box) for box in swatches] == SWATCHES, "a color's button is blank"

        # The ring is just outside its button, and is black on white or white on black.
        paper = sum(tab.color_at(swatches[6], -0.08))
        rings = [abs(sum(tab.color_at(box, -0.08)) - paper) > 380 for box in swatches]
        assert rings == [other == place for other in range(7)], f"{label} isn't marked: {rings}"


# The elements whose colors say something: blank shapes that are painted, letters that are outlined,
# and pressed buttons that differ from those beside them.
TOLD_BY_COLOR = """[...document.querySelectorAll("main *")].filter(element => {
  const style = getComputedStyle(element)
  const paint = other => {
    const { backgroundColor, backgroundImage } = getComputedStyle(other)
    const isClear = backgroundImage == "none" && /^rgba.*, 0\\)$/.test(backgroundColor)
    return isClear && other.parentElement ? paint(other.parentElement) : backgroundColor + backgroundImage
  }
  if (element.matches(":empty:not(input)")) return paint(element) != paint(element.parentElement)
  if (parseFloat(style.webkitTextStrokeWidth)) {
    const isLight = color => color.match(/[0-9.]+/g).slice(0, 3).reduce((sum, n) => sum + +n, 0) > 380
    return isLight(style.webkitTextStrokeColor) != isLight(style.color)
  }
  const unpressed = element.parentElement.querySelector("[aria-pressed=false]")
  return element.ariaPressed == "true" && unpressed && paint(element) != paint(unpressed)
}).map(element => element.ariaLabel || element.className || element.textContent)"""


def told_by_color(tab):
    tab.click("Name and color")
    tab.boxes(".swatches")
    return set(tab.evaluate(TOLD_BY_COLOR))


def main():
    program = os.environ.get("CHROME") or os.environ.get("CHROME_PATH") or shutil.which("chromium")
    assert program, "this needs Chromium, on PATH or in CHROME_PATH"
    handler = functools.partial(QuietHandler, directory=os.environ["SITE"])
    server = http.server.ThreadingHTTPServer(("127.0.0.1", 0), handler)
    threading.Thread(target=server.serve_forever, daemon=True).start()
    address = f"http://127.0.0.1:{server.server_port}/"

    with tempfile.TemporaryDirectory(ignore_cleanup_errors=True) as profile:
        flags = ["--headless", "--window-size=1280,800", "--remote-debugging-pipe", f"--user-data-dir={profile}"]
        if os.geteuid() == 0:
            flags.append("--no-sandbox")  # Chromium has no sandbox for root.

        # Chromium's pipe is on descriptors 3 and 4, and it quits when that's closed.
        command = ["sh", "-c", 'exec "$@" 3<&0 4>&1 >/dev/null 2>&1', "sh", program, *flags]
        with subprocess.Popen(command, stdin=subprocess.PIPE, stdout=subprocess.PIPE) as chromium:
            for scheme in ["light", "dark"]:
                usual = told_by_color(open_page(chromium, address, scheme, forced="none"))
                assert {"Blue", "heat", "Pause", "The Waving Tube People"} <= usual, usual
                lost = usual - told_by_color(open_page(chromium, address, scheme))
                assert not lost, f"forced colors blank out {sorted(lost)}"
                check_the_key_and_the_swatches(open_page(chromium, address, scheme))


main()
