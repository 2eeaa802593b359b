#!/usr/bin/env python3
"""Tries the built site in Chromium, with things that a page test has no step for."""
import functools
import http.server
import itertools
import json
import os
import shutil
import subprocess
import sys
import tempfile
import threading
import time

# A tap may wobble, and what can't hover leaves the element as it's lifted, before the click.
TAPS = [
    "pointerdown pointermove pointerup pointerleave click",
    "pointerdown pointerup pointerleave click",
]


class Tab:
    """A tab in a headless Chromium, which takes commands on descriptor 3 and replies on 4."""

    def __init__(self, chromium, profile, site):
        self.site = site
        redirect = 'exec "$@" 3<&0 4>&1 </dev/null >/dev/null 2>&1'
        flags = ["--headless", "--remote-debugging-pipe", f"--user-data-dir={profile}"]
        flags += ["--disable-gpu", "--window-size=1200,800", "--force-prefers-reduced-motion"]
        if os.environ.get("STET_NO_BROWSER_SANDBOX"):
            flags.append("--no-sandbox")
        self.browser = subprocess.Popen(
            ["sh", "-c", redirect, "sh", chromium, *flags],
            stdin=subprocess.PIPE,
            stdout=subprocess.PIPE,
        )
        self.session, self.calls, self.unread = {}, 0, b""
        target = self.call("Target.createTarget", url="about:blank")
        self.session = self.call("Target.attachToTarget", flatten=True, **target)

    def call(self, method, **params):
        self.calls += 1
        command = {"id": self.calls, "method": method, "params": params, **self.session}
        self.browser.stdin.write(json.dumps(command).encode() + b"\0")
        self.browser.stdin.flush()
        while True:
            while b"\0" not in self.unread:
                self.unread += self.browser.stdout.read1() or sys.exit("Chromium has gone")
            text, self.unread = self.unread.split(b"\0", 1)
            reply = json.loads(text)
            if reply.get("id") == self.calls:
                return reply["result"]

    def run(self, script):
        reply = self.call("Runtime.evaluate", expression=script, returnByValue=True, awaitPromise=True)
        assert "exceptionDetails" not in reply, reply
        return reply["result"].get("value")

    def draw_frames(self):
        for _ in range(3):
            self.run("new Promise(requestAnimationFrame)")

    def open_first_field(self):
        self.call("Page.navigate", url="about:blank")
        self.call("Storage.clearDataForOrigin", origin=self.site, storageTypes="local_storage")
        self.call("Page.navigate", url=self.site)
        deadline = time.monotonic() + 120
        while not self.run("document.querySelector('.ready') !== null"):
            assert time.monotonic() < deadline, "the match never opened"
            time.sleep(0.1)
        self.draw_frames()

    def close(self):
        self.browser.stdin.close()
        self.browser.wait()


def the_picture_comes_back_after_the_graphics_card_is_reset(tab):
    """A browser then blanks each canvas, forgets its pen's settings, and says that it's restored."""
    canvases = "[...document.querySelectorAll('canvas')].filter(it => it.checkVisibility())"
    tab.open_first_field()
    pictures = tab.run(f"{canvases}.map(it => it.toDataURL())")
    assert len(pictures) == 2
    for _ in range(2):
        tab.run(f"""for (const canvas of {canvases}) {{
            canvas.getContext('2d').reset()
            canvas.dispatchEvent(new Event('contextrestored'))
        }}""")
        tab.draw_frames()
        assert tab.run(f"{canvases}.map(it => it.toDataURL())") == pictures, "the picture has changed"


def tap(tab, pointer, events, column, row):
    tab.run(f"""{{
        const board = document.querySelector('#board'), box = board.getBoundingClientRect()
        const clientX = box.x + {500 + 106 * column + 53 * row} * box.width / 1000
        const clientY = box.y + {452 + 88 * row} * box.width / 1000
        for (const name of {events.split()}) {{
            const bubbles = name != 'pointerleave'
            board.dispatchEvent(new PointerEvent(name, {{pointerType: '{pointer}', clientX, clientY, bubbles}}))
        }}
    }}""")
    tab.draw_frames()


def a_first_tap_shows_an_undo_and_a_second_makes_it(tab, pointer, events):
    """Ember stands at (0, 1), and has a marker at (-2, 1)."""
    story = "document.querySelector('.story')?.textContent ?? ''"
    tab.open_first_field()
    tap(tab, pointer, events, 0, 1)
    tap(tab, pointer, events, -2, 1)
    shown = tab.run("document.querySelector('.previewed .route')?.textContent")
    assert shown == "Back west, 2 strides", f"not shown by {pointer}: {events}"
    tap(tab, pointer, events, -2, 1)
    assert "Ember trotted 2 strides." in tab.run(story), f"not made by {pointer}: {events}"


class QuietFiles(http.server.SimpleHTTPRequestHandler):
    def log_message(self, *_):
        pass


def main():
    chromium = os.environ.get("CHROME_PATH") or shutil.which("chromium") or sys.exit("set CHROME_PATH")
    files = functools.partial(QuietFiles, directory=os.environ["SITE"])
    server = http.server.ThreadingHTTPServer(("127.0.0.1", 0), files)
    threading.Thread(target=server.serve_forever, daemon=True).start()
    with tempfile.TemporaryDirectory(ignore_cleanup_errors=True) as profile:
        tab = Tab(chromium, profile, f"http://127.0.0.1:{server.server_port}")
        try:
            the_picture_comes_back_after_the_graphics_card_is_reset(tab)
            for pointer, events in itertools.product(["touch", "pen"], TAPS):
                a_first_tap_shows_an_undo_and_a_second_makes_it(tab, pointer, events)
        finally:
            tab.close()


main()
