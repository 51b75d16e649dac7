#!/usr/bin/env python3
"""Restarts Chromium's graphics process under the built page, which a Stet test can't do."""
import base64
import functools
import http.server
import json
import os
import pathlib
import shutil
import signal
import subprocess
import sys
import tempfile
import threading
import time

# Only a canvas that's on the GPU is lost, so Chromium is given one that's drawn in software.
FLAGS = """--headless --remote-debugging-pipe --force-prefers-reduced-motion --use-angle=swiftshader
  --enable-unsafe-swiftshader --ignore-gpu-blocklist --enable-gpu-rasterization
  --disable-gpu-process-crash-limit""".split()

# Their determinants are 7, 9 and 25.
KNOTS = [[(3, 40), (2, 11), (7, 0)], [(3, 86), (2, 11), (5, 0)], [(3, 0), (4, 30), (7, 110)]]

REFUSAL = "This browser wouldn't save the picture."

# A new graphics process doesn't always smooth an edge as the old one did. That has moved one value
# in 160 by up to 31 of 255, where a missing knot or word moves many by over 100.
REMEMBER_PICTURES = """
  pixels = image => {
    const pen = new OffscreenCanvas(image.width, image.height).getContext('2d', {willReadFrequently: true})
    pen.drawImage(image, 0, 0)
    return pen.getImageData(0, 0, image.width, image.height).data
  }
  areAlike = (now, then) => {
    let moved = 0
    for (let i = 0; i < then.length; i++) {
      if (Math.abs(now[i] - then[i]) > 48) return false
      if (now[i] != then[i]) moved++
    }
    return now.length == then.length && moved < then.length / 100
  }
  canvases = () => [...document.querySelectorAll('canvas')]
  pictures = canvases().map(pixels)
  card = pixels(document.querySelector('#card-picture'))
  pictures.every(it => it.some(value => value > 0))
"""


class Site(http.server.SimpleHTTPRequestHandler):
    def log_message(self, *_):
        pass


class Browser:
    def __init__(self, folder):
        program = os.environ.get("CHROME_PATH") or os.environ.get("CHROME") or shutil.which("chromium")
        flags = FLAGS + [f"--user-data-dir={folder}/profile"] + ["--no-sandbox"] * (os.getuid() == 0)

        # Chromium reads commands from descriptor 3, answers on 4, and quits when they're closed.
        shell = ["sh", "-c", 'exec "$@" 3<&0 4>&1 </dev/null >/dev/null 2>&1', "sh"]
        self.process = subprocess.Popen(
            shell + [program] + flags, stdin=subprocess.PIPE, stdout=subprocess.PIPE
        )
        self.sent, self.unread = 0, b""
        self.downloads = pathlib.Path(folder, "downloads")
        self.downloads.mkdir()
        self.send("Browser.setDownloadBehavior", behavior="allow", downloadPath=str(self.downloads))

    def send(self, method, session=None, **params):
        self.sent += 1
        command = {"id": self.sent, "method": method, "params": params}
        if session:
            command["sessionId"] = session
        self.process.stdin.write(json.dumps(command).encode() + b"\0")
        self.process.stdin.flush()
        while True:
            while b"\0" not in self.unread:
                self.unread += self.process.stdout.read1(1 << 20) or sys.exit("Chromium has quit")
            text, self.unread = self.unread.split(b"\0", 1)
            reply = json.loads(text)
            if reply.get("id") == self.sent:
                return reply.get("result", {})

    def restart_graphics(self, tab):
        """Returns once the tab has lost its canvases."""
        tab.run("isLost = false; addEventListener('contextlost', () => isLost = true, true)")
        self.send("Browser.crashGpuProcess")
        until("the canvases are lost", lambda: tab.run("isLost"))

    def close(self):
        self.process.stdin.close()
        self.process.wait()


class Tab:
    def __init__(self, browser, address):
        self.browser = browser
        target = browser.send("Target.createTarget", url=address, newWindow=True)["targetId"]
        self.session = browser.send("Target.attachToTarget", targetId=target, flatten=True)["sessionId"]
        until("the page opens", lambda: self.run("!!document.querySelector('#card-picture')"))

    def run(self, code):
        reply = self.browser.send(
            "Runtime.evaluate", self.session, expression=code, awaitPromise=True, userGesture=True
        )
        assert "exceptionDetails" not in reply, reply
        return reply.get("result", {}).get("value")

    def press(self, label):
        self.run(f"""[...document.querySelectorAll('button')]
          .find(it => (it.ariaLabel ?? it.textContent.trim()) == {json.dumps(label)}).click()""")
        self.wait_for_frames()

    def wait_for_frames(self):
        self.run("new Promise(done => requestAnimationFrame(() => requestAnimationFrame(done)))")

    def count(self, text):
        return self.run("document.body.innerText").count(text)

    def save(self):
        """Returns the saved picture, or None if the page says that it couldn't save it."""
        file = self.browser.downloads / "knots-of-fairy-lights.png"
        file.unlink(missing_ok=True)
        refusals = self.count(REFUSAL)
        self.press("Save as a picture")
        until("there's a file or a message", lambda: file.exists() or self.count(REFUSAL) > refusals)
        return file.read_bytes() if file.exists() else None

    def has_all_pictures(self):
        return self.run("pictures.every((it, i) => areAlike(pixels(canvases()[i]), it))")

    def is_card(self, png):
        file = f"new Blob([Uint8Array.fromBase64('{base64.b64encode(png or b'').decode()}')])"
        return self.run(f"createImageBitmap({file}).then(it => areAlike(pixels(it), card))")


def until(what, condition):
    deadline = time.monotonic() + 60
    while not condition():
        assert time.monotonic() < deadline, f"gave up waiting until {what}"
        time.sleep(0.05)


def open_own_card(browser, address):
    settings = [
        {axis: {"frequency": a, "phase": b} for axis, (a, b) in zip(["width", "height", "depth"], knot)}
        for knot in KNOTS
    ]
    tab = Tab(browser, address)
    card = json.dumps(json.dumps({"settings": settings}))
    tab.run(f"localStorage.knots = {card}; dispatchEvent(new StorageEvent('storage'))")
    until("the card has its knots", lambda: tab.count("Your card: 3 of 15"))
    tab.press("Front")
    return tab


def open_friends_card(browser, address):
    card = {"knots": [[n for wave in knot for n in wave] for knot in KNOTS[::-1]], "design": {}}
    code = base64.urlsafe_b64encode(json.dumps(card).encode()).decode().rstrip("=")
    tab = Tab(browser, f"{address}?card={code}")
    tab.wait_for_frames()
    return tab


def check(browser, address):
    own, friends = open_own_card(browser, address), open_friends_card(browser, address)
    for tab in [own, friends]:
        assert tab.run(REMEMBER_PICTURES), "a canvas was blank to begin with"

    def check_all_back():
        for tab in [own, friends]:
            until("every canvas is back", tab.has_all_pictures)
            assert tab.is_card(tab.save()), "the saved picture isn't the card"

    browser.restart_graphics(own)
    check_all_back()

    # The graphics are away for about half a second, so these presses come before they're back.
    browser.restart_graphics(own)
    png = own.save()
    assert png is None or own.is_card(png), "a picture that isn't the card was saved"
    check_all_back()

    browser.restart_graphics(own)
    for label in ["Take down knot 25", "Undo"]:
        own.press(label)
    check_all_back()


def main():
    signal.alarm(600)
    site = functools.partial(Site, directory=os.environ["SITE"])
    server = http.server.ThreadingHTTPServer(("127.0.0.1", 0), site)
    threading.Thread(target=server.serve_forever, daemon=True).start()
    with tempfile.TemporaryDirectory(ignore_cleanup_errors=True) as folder:
        browser = Browser(folder)
        try:
            check(browser, f"http://127.0.0.1:{server.server_port}/")
        finally:
            browser.close()


main()
