#!/usr/bin/env python3
"""Tries the built site in Chromium, with things that a page test has no step for."""
import functools
import http.server
import itertools
import json
import os
import random
import shutil
import subprocess
import sys
import tempfile
import threading
import time

# A tap may wobble, and what can't hover leaves the element as it's lifted, before the click.
TAPS = [
    "pointerdown pointermove pointerup pointerleave click",
    "pointerdown pointerup pointerleave click",
]

STORY = "document.querySelector('.story')?.textContent ?? ''"
EMBER = "document.querySelector('.roster button')"

# Ember's undos on the first field go back west, by one, two and three strides.
ROWS = "document.querySelectorAll('.offers button')"

# On each of these, the status line has room for some of its sentences but not for others.
NARROW_PHONES = [
    (None, 344, 882, 16),
    (None, 320, 640, 16),
    (None, 360, 740, 18),
    (None, 375, 667, 18),
    ("cub", 390, 800, 20),
]


class Tab:
    """A tab in a headless Chromium, which takes commands on descriptor 3 and replies on 4."""

    def __init__(self, chromium, profile, site):
        self.site = site
        redirect = 'exec "$@" 3<&0 4>&1 </dev/null >/dev/null 2>&1'
        flags = ["--headless", "--remote-debugging-pipe", f"--user-data-dir={profile}"]
        flags += ["--disable-gpu", "--window-size=1200,800", "--force-prefers-reduced-motion"]
        if os.environ.get("STET_NO_BROWSER_SANDBOX"):
            flags.append("--no-sandbox")
        self.browser = subprocess.Popen(
            ["sh", "-c", redirect, "sh", chromium, *flags],
            stdin=subprocess.PIPE,
            stdout=subprocess.PIPE,
        )
        self.session, self.calls, self.unread = {}, 0, b""
        target = self.call("Target.createTarget", url="about:blank")
        self.session = self.call("Target.attachToTarget", flatten=True, **target)

    def call(self, method, **params):
        self.calls += 1
        command = {"id": self.calls, "method": method, "params": params, **self.session}
        self.browser.stdin.write(json.dumps(command).encode() + b"\0")
        self.browser.stdin.flush()
        while True:
            while b"\0" not in self.unread:
                self.unread += self.browser.stdout.read1() or sys.exit("Chromium has gone")
            text, self.unread = self.unread.split(b"\0", 1)
            reply = json.loads(text)
            if reply.get("id") == self.calls:
                return reply["result"]

    def run(self, script):
        reply = self.call("Runtime.evaluate", expression=script, returnByValue=True, awaitPromise=True)
        assert "exceptionDetails" not in reply, reply
        return reply["result"].get("value")

    def draw_frames(self):
        for _ in range(3):
            self.run("new Promise(requestAnimationFrame)")

    def wait_for(self, selector):
        deadline = time.monotonic() + 120
        while not self.run(f"document.querySelector('{selector}') !== null"):
            assert time.monotonic() < deadline, f"{selector} never came"
            time.sleep(0.1)

    def open_first_field(self, rival="tracker"):
        saved = json.dumps({"setup": {"field": 1, "rival": rival}})
        self.call("Page.navigate", url=f"{self.site}/paw.svg")
        self.wait_for("svg:root")
        self.run(f"localStorage.setItem('match', '{saved}')")
        self.call("Page.navigate", url=self.site)
        self.wait_for(".ready")
        self.draw_frames()

    def become_a_phone(self, width, height, font_size):
        self.call("Emulation.setTouchEmulationEnabled", enabled=True)
        self.call("Emulation.setDeviceMetricsOverride", width=width, height=height, deviceScaleFactor=1, mobile=True)
        self.call("Page.setFontSizes", fontSizes={"standard": font_size})

    def touch(self, element, scroll="nearest"):
        """Scrolls to an element, and puts a finger on its middle for 80 ms."""
        self.run(f"{element}.scrollIntoView({{block: '{scroll}'}})")
        self.draw_frames()
        box = self.run(f"{element}.getBoundingClientRect().toJSON()")
        middle = {"x": box["x"] + box["width"] / 2, "y": box["y"] + box["height"] / 2}
        self.call("Input.dispatchTouchEvent", type="touchStart", touchPoints=[middle])
        time.sleep(0.08)
        self.call("Input.dispatchTouchEvent", type="touchEnd", touchPoints=[])
        self.draw_frames()

    def close(self):
        self.browser.stdin.close()
        self.browser.wait()


def the_picture_comes_back_after_the_graphics_card_is_reset(tab):
    """A browser then blanks each canvas, forgets its pen's settings, and says that it's restored."""
    canvases = "[...document.querySelectorAll('canvas')].filter(it => it.checkVisibility())"
    tab.open_first_field()
    pictures = tab.run(f"{canvases}.map(it => it.toDataURL())")
    assert len(pictures) == 2
    for _ in range(2):
        tab.run(f"""for (const canvas of {canvases}) {{
            canvas.getContext('2d').reset()
            canvas.dispatchEvent(new Event('contextrestored'))
        }}""")
        tab.draw_frames()
        assert tab.run(f"{canvases}.map(it => it.toDataURL())") == pictures, "the picture has changed"


def tap(tab, pointer, events, column, row):
    tab.run(f"""{{
        const board = document.querySelector('#board'), box = board.getBoundingClientRect()
        const clientX = box.x + {500 + 106 * column + 53 * row} * box.width / 1000
        const clientY = box.y + {452 + 88 * row} * box.width / 1000
        for (const name of {events.split()}) {{
            const bubbles = name != 'pointerleave'
            board.dispatchEvent(new PointerEvent(name, {{pointerType: '{pointer}', clientX, clientY, bubbles}}))
        }}
    }}""")
    tab.draw_frames()


def a_first_tap_shows_an_undo_and_a_second_makes_it(tab, pointer, events):
    """Ember stands at (0, 1), and has a marker at (-2, 1)."""
    tab.open_first_field()
    tap(tab, pointer, events, 0, 1)
    tap(tab, pointer, events, -2, 1)
    shown = tab.run("document.querySelector('.previewed .route')?.textContent")
    assert shown == "Back west, 2 strides", f"not shown by {pointer}: {events}"
    tap(tab, pointer, events, -2, 1)
    assert "Ember trotted 2 strides." in tab.run(STORY), f"not made by {pointer}: {events}"


def one_tap_on_a_row_makes_its_undo(tab, rival, *phone):
    tab.become_a_phone(*phone)
    tab.open_first_field(rival)
    tab.touch(EMBER)
    tab.touch(f"{ROWS}[1]")
    assert "Ember trotted 2 strides." in tab.run(STORY), f"not made on {phone}"


def places_of_buttons(tab):
    """Where the buttons are, at each width and font size. These are set by styles, which is quick."""
    return tab.run("""{
        const page = document.documentElement.style, places = {}
        for (let size = 16; size <= 24; size++) {
            for (let width = 320; width <= innerWidth; width += 5) {
                page.fontSize = `${size}px`
                page.width = `${width}px`
                places[`${width} wide, font size ${size}`] =
                    [...document.querySelectorAll('button')].map(it => [it.offsetLeft, it.offsetTop])
            }
        }
        page.fontSize = page.width = ''
        places
    }""")


def previewing_an_undo_moves_no_button(tab, rival):
    """A press previews the undo that it's on, so anything that moved would move from under it."""
    tab.become_a_phone(700, 900, 16)
    tab.open_first_field(rival)
    tab.touch(EMBER)
    before = places_of_buttons(tab)
    for row in range(3):
        tab.run(f"{ROWS}[{row}].focus()")
        tab.wait_for(f"li:nth-child({row + 1}) .previewed")
        moved = [phone for phone, places in places_of_buttons(tab).items() if places != before[phone]]
        assert not moved, f"buttons moved on {len(moved)} phones, such as {moved[0]}"


def each_row_takes_one_tap_however_the_page_is_scrolled(tab):
    draw = random.Random(1)
    tab.open_first_field(None)
    for row, scroll in itertools.product(range(3), ["start", "center", "end"]):
        phone = (draw.randint(320, 520), draw.randint(568, 932), draw.randint(16, 24))
        tab.become_a_phone(*phone)
        tab.touch(EMBER)
        tab.touch(f"{ROWS}[{row}]", scroll)
        assert f"Ember trotted {row + 1} stride" in tab.run(STORY), f"not made on {phone}, at the {scroll}"
        tab.run("document.querySelector('#take-back').click()")
        tab.wait_for(".ready")


class QuietFiles(http.server.SimpleHTTPRequestHandler):
    def log_message(self, *_):
        pass


def main():
    chromium = os.environ.get("CHROME_PATH") or shutil.which("chromium") or sys.exit("set CHROME_PATH")
    files = functools.partial(QuietFiles, directory=os.environ["SITE"])
    server = http.server.ThreadingHTTPServer(("127.0.0.1", 0), files)
    threading.Thread(target=server.serve_forever, daemon=True).start()
    with tempfile.TemporaryDirectory(ignore_cleanup_errors=True) as profile:
        tab = Tab(chromium, profile, f"http://127.0.0.1:{server.server_port}")
        try:
            the_picture_comes_back_after_the_graphics_card_is_reset(tab)
            for pointer, events in itertools.product(["touch", "pen"], TAPS):
                a_first_tap_shows_an_undo_and_a_second_makes_it(tab, pointer, events)
            for phone in NARROW_PHONES:
                one_tap_on_a_row_makes_its_undo(tab, *phone)
            for rival in [None, "cub"]:
                previewing_an_undo_moves_no_button(tab, rival)
            each_row_takes_one_tap_however_the_page_is_scrolled(tab)
        finally:
            tab.close()


main()
