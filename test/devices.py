#!/usr/bin/env python3
"""Tries the built site in Chromium, with things that a page test has no step for.

Each check gets a fresh tab, with nothing saved and a desktop's window. A step that begins with
`really_` goes through Chromium's own input, so the browser picks the target, moves the focus and
makes the click. One that begins with `imitate_` only sends events to an element, from a script.
"""
import contextlib
import functools
import http.server
import itertools
import json
import os
import random
import shutil
import subprocess
import sys
import tempfile
import threading
import time

# A tap may wobble, and what can't hover leaves the element as it's lifted, before the click.
TAPS = [
    "pointerdown pointermove pointerup pointerleave click",
    "pointerdown pointerup pointerleave click",
]

STORY = "document.querySelector('.story')?.textContent ?? ''"
LATEST_LINE = "document.querySelector('#line-0')"
SAVED = "localStorage.getItem('match')"

# Ember's undos on the first field go back west, by one, two and three strides.
ROWS = "document.querySelectorAll('.offers button')"

# On each of these, the status line has room for some of its sentences but not for others.
NARROW_PHONES = [
    (None, 344, 882, 16),
    (None, 320, 640, 16),
    (None, 360, 740, 18),
    (None, 375, 667, 18),
    ("cub", 390, 800, 20),
]


def named(name):
    elements = "[...document.querySelectorAll('button, .offers .route')]"
    return f"{elements}.find(it => (it.ariaLabel ?? it.textContent) == '{name}')"


class Chromium:
    """A headless Chromium, which takes commands on descriptor 3 and replies on 4."""

    def __init__(self, program, profile):
        redirect = 'exec "$@" 3<&0 4>&1 </dev/null >/dev/null 2>&1'
        flags = ["--headless", "--remote-debugging-pipe", f"--user-data-dir={profile}"]
        flags += ["--disable-gpu", "--window-size=1200,800", "--force-prefers-reduced-motion"]
        if os.environ.get("STET_NO_BROWSER_SANDBOX"):
            flags.append("--no-sandbox")
        self.process = subprocess.Popen(
            ["sh", "-c", redirect, "sh", program, *flags],
            stdin=subprocess.PIPE,
            stdout=subprocess.PIPE,
        )
        self.calls, self.unread = 0, b""

    def call(self, method, session=None, **params):
        self.calls += 1
        command = {"id": self.calls, "method": method, "params": params, **(session or {})}
        self.process.stdin.write(json.dumps(command).encode() + b"\0")
        self.process.stdin.flush()
        while True:
            while b"\0" not in self.unread:
                self.unread += self.process.stdout.read1() or sys.exit("Chromium has gone")
            text, self.unread = self.unread.split(b"\0", 1)
            reply = json.loads(text)
            if reply.get("id") == self.calls:
                return reply["result"]

    def close(self):
        self.process.stdin.close()
        self.process.wait()


class Tab:
    """A tab that shares no storage or settings with any other."""

    def __init__(self, chromium, site):
        self.chromium, self.site = chromium, site
        self.context = chromium.call("Target.createBrowserContext")
        target = chromium.call("Target.createTarget", url="about:blank", **self.context)
        self.session = chromium.call("Target.attachToTarget", flatten=True, **target)

    def close(self):
        self.chromium.call("Target.disposeBrowserContext", **self.context)

    def call(self, method, **params):
        return self.chromium.call(method, self.session, **params)

    def run(self, script):
        reply = self.call("Runtime.evaluate", expression=script, returnByValue=True, awaitPromise=True)
        assert "exceptionDetails" not in reply, reply
        return reply["result"].get("value")

    def draw_frames(self):
        for _ in range(3):
            self.run("new Promise(requestAnimationFrame)")

    def wait_for(self, selector):
        deadline = time.monotonic() + 120
        while not self.run(f"document.querySelector('{selector}') !== null"):
            assert time.monotonic() < deadline, f"{selector} never came"
            time.sleep(0.1)

    def open_field(self, field, rival):
        saved = json.dumps({"setup": {"field": field, "rival": rival}})
        self.call("Page.navigate", url=f"{self.site}/paw.svg")
        self.wait_for("svg:root")
        self.run(f"localStorage.setItem('match', '{saved}')")
        self.call("Page.navigate", url=self.site)
        self.wait_for(".ready")
        self.draw_frames()

    def become_a_phone(self, width, height, font_size):
        self.call("Emulation.setTouchEmulationEnabled", enabled=True)
        self.call("Emulation.setDeviceMetricsOverride", width=width, height=height, deviceScaleFactor=1, mobile=True)
        self.call("Page.setFontSizes", fontSizes={"standard": font_size})

    def scroll_to(self, element, scroll="nearest", across=0.5, down=0.5):
        """Returns the place that's those shares of the way across the element and down it."""
        self.run(f"{element}.scrollIntoView({{block: '{scroll}'}})")
        self.draw_frames()
        box = self.run(f"{element}.getBoundingClientRect().toJSON()")
        return {"x": box["x"] + across * box["width"], "y": box["y"] + down * box["height"]}

    def really_press(self, pointer, place, when):
        """Presses for 80 ms. The events say when that was, so a slow machine makes no difference."""
        for is_down, timestamp in [(True, when), (False, when + 0.08)]:
            time.sleep(max(0, timestamp - time.time()))
            if pointer == "touch":
                kind, points = ("touchStart", [place]) if is_down else ("touchEnd", [])
                self.call("Input.dispatchTouchEvent", type=kind, touchPoints=points, timestamp=timestamp)
            else:
                kind = "mousePressed" if is_down else "mouseReleased"
                details = {"pointerType": pointer, "button": "left", "clickCount": 1, **place}
                self.call("Input.dispatchMouseEvent", type=kind, timestamp=timestamp, **details)
        self.draw_frames()

    def really_tap(self, element, scroll="nearest"):
        self.really_press("touch", self.scroll_to(element, scroll), time.time())

    def imitate_a_key(self, button):
        """Clicks as Enter would, with no pointer, so the page never ignores it."""
        self.run(f"{button}.click()")
        self.draw_frames()

    def imitate_a_screen_reader(self, button):
        """Some send a click that looks like a mouse's, though no pointer was pressed."""
        self.run(f"{button}.dispatchEvent(new MouseEvent('click', {{bubbles: true, detail: 1}}))")
        self.draw_frames()

    def imitate_a_tap(self, pointer, events, column, row):
        """Sends the snow just these events, at a spot."""
        self.run(f"""{{
            const board = document.querySelector('#board'), box = board.getBoundingClientRect()
            const clientX = box.x + {500 + 106 * column + 53 * row} * box.width / 1000
            const clientY = box.y + {452 + 88 * row} * box.width / 1000
            for (const name of {events.split()}) {{
                const bubbles = name != 'pointerleave'
                board.dispatchEvent(new PointerEvent(name, {{pointerType: '{pointer}', clientX, clientY, bubbles}}))
            }}
        }}""")
        self.draw_frames()


def the_picture_comes_back_after_the_graphics_card_is_reset(tab):
    """A browser then blanks each canvas, forgets its pen's settings, and says that it's restored."""
    canvases = "[...document.querySelectorAll('canvas')].filter(it => it.checkVisibility())"
    tab.open_field(1, "tracker")
    pictures = tab.run(f"{canvases}.map(it => it.toDataURL())")
    assert len(pictures) == 2
    for _ in range(2):
        tab.run(f"""for (const canvas of {canvases}) {{
            canvas.getContext('2d').reset()
            canvas.dispatchEvent(new Event('contextrestored'))
        }}""")
        tab.draw_frames()
        assert tab.run(f"{canvases}.map(it => it.toDataURL())") == pictures, "the picture has changed"


def a_first_tap_shows_an_undo_and_a_second_makes_it(tab, pointer, events):
    """Ember stands at (0, 1), and has a marker at (-2, 1)."""
    tab.open_field(1, "tracker")
    tab.imitate_a_tap(pointer, events, 0, 1)
    tab.imitate_a_tap(pointer, events, -2, 1)
    shown = tab.run("document.querySelector('.previewed .route')?.textContent")
    assert shown == "Back west, 2 strides", f"not shown by {pointer}: {events}"
    tab.imitate_a_tap(pointer, events, -2, 1)
    assert "Ember trotted 2 strides." in tab.run(STORY), f"not made by {pointer}: {events}"


def one_tap_on_a_row_makes_its_undo(tab, rival, *phone):
    tab.become_a_phone(*phone)
    tab.open_field(1, rival)
    tab.really_tap(named("Ember the fox"))
    tab.really_tap(f"{ROWS}[1]")
    assert "Ember trotted 2 strides." in tab.run(STORY), f"not made on {phone}"


def places_of_buttons(tab):
    """Where the buttons are, at each width and font size. These are set by styles, which is quick."""
    return tab.run("""{
        const page = document.documentElement.style, places = {}
        for (let size = 16; size <= 24; size++) {
            for (let width = 320; width <= innerWidth; width += 5) {
                page.fontSize = `${size}px`
                page.width = `${width}px`
                places[`${width} wide, font size ${size}`] =
                    [...document.querySelectorAll('button')].map(it => [it.offsetLeft, it.offsetTop])
            }
        }
        page.fontSize = page.width = ''
        places
    }""")


def previewing_an_undo_moves_no_button(tab, rival):
    """A press previews the undo that it's on, so anything that moved would move from under it."""
    tab.become_a_phone(700, 900, 16)
    tab.open_field(1, rival)
    tab.really_tap(named("Ember the fox"))
    before = places_of_buttons(tab)
    for row in range(3):
        tab.run(f"{ROWS}[{row}].focus()")
        tab.wait_for(f"li:nth-child({row + 1}) .previewed")
        moved = [phone for phone, places in places_of_buttons(tab).items() if places != before[phone]]
        assert not moved, f"buttons moved on {len(moved)} phones, such as {moved[0]}"


def each_row_takes_one_tap_however_the_page_is_scrolled(tab):
    draw = random.Random(1)
    tab.become_a_phone(700, 900, 16)
    tab.open_field(1, None)
    for row, scroll in itertools.product(range(3), ["start", "center", "end"]):
        phone = (draw.randint(320, 520), draw.randint(568, 932), draw.randint(16, 24))
        tab.become_a_phone(*phone)
        tab.really_tap(named("Ember the fox"))
        tab.really_tap(f"{ROWS}[{row}]", scroll)
        assert f"Ember trotted {row + 1} stride" in tab.run(STORY), f"not made on {phone}, at the {scroll}"
        tab.imitate_a_key(named("Take back"))
        tab.wait_for(".ready")


def a_second_press_loses_nothing(tab, pointer, place, uncovered):
    """The first press puts the button that's named `uncovered` in the same place."""
    saved, start = tab.run(SAVED), time.time()
    tab.really_press(pointer, place, start)
    assert tab.run(f"document.elementFromPoint({place['x']}, {place['y']}).textContent") == uncovered
    tab.really_press(pointer, place, start + 0.7)
    assert tab.run(SAVED) == saved, f"a second {pointer} pressed {uncovered}"


def open_a_match_of_four_undos(tab):
    tab.open_field(28, None)
    for animal, route in [
        ("Ember the fox", "Back north-east"),
        ("Pearl the hare", "Back east, south-east"),
        ("Ember the fox", "Back north-west"),
        ("Rime the stoat", "Back north-west, south-west, north-west"),
    ]:
        tab.imitate_a_key(named(animal))
        tab.imitate_a_key(named(route))
        tab.wait_for(".ready")


def no_button_loses_play_by_appearing_under_a_press(tab):
    """With larger text, the fourth undo's route takes two lines and the third's takes one."""
    tab.become_a_phone(375, 667, 20)
    open_a_match_of_four_undos(tab)
    for pointer in ["touch", "pen"]:
        tab.become_a_phone(375, 667, 20)
        tab.imitate_a_key(LATEST_LINE)
        time.sleep(1)
        place = tab.scroll_to(named("The undo before"), down=0.9)
        a_second_press_loses_nothing(tab, pointer, place, "Play from here")

        tab.become_a_phone(375, 740, 20)
        tab.imitate_a_key(named("How to play"))
        place = tab.scroll_to(named("Back to the snow"), across=0.3)
        a_second_press_loses_nothing(tab, pointer, place, "Play from here")

        tab.become_a_phone(375, 610, 16)
        place = tab.scroll_to(named("New match"), "start")
        a_second_press_loses_nothing(tab, pointer, place, "Begin")
        tab.imitate_a_key(named("Cancel"))


def a_screen_readers_click_needs_no_press(tab):
    """The last press was on the line, which would be too soon for "Play from here"."""
    tab.become_a_phone(375, 610, 16)
    open_a_match_of_four_undos(tab)
    tab.really_tap(LATEST_LINE)
    time.sleep(1)
    saved = tab.run(SAVED)
    tab.imitate_a_screen_reader(named("Play from here"))
    assert tab.run(SAVED) != saved, "it was ignored"


def a_screen_readers_click_works_after_a_hint_has_overtaken_a_press(tab):
    tab.open_field(1, None)
    before_the_hint = time.time()
    tab.imitate_a_key(named("Hint"))
    tab.wait_for("#hinted")
    tab.really_press("mouse", tab.scroll_to(f"{ROWS}[0]"), before_the_hint)
    assert tab.run(STORY) == "", "the press wasn't ignored"
    time.sleep(1)
    tab.imitate_a_screen_reader(f"{ROWS}[0]")
    assert tab.run(STORY) != "", "the click was ignored"


# Each is a function, and what it's given after its tab.
CHECKS = [
    (the_picture_comes_back_after_the_graphics_card_is_reset,),
    *[(a_first_tap_shows_an_undo_and_a_second_makes_it, *tap) for tap in itertools.product(["touch", "pen"], TAPS)],
    *[(one_tap_on_a_row_makes_its_undo, *phone) for phone in NARROW_PHONES],
    *[(previewing_an_undo_moves_no_button, rival) for rival in [None, "cub"]],
    (each_row_takes_one_tap_however_the_page_is_scrolled,),
    (no_button_loses_play_by_appearing_under_a_press,),
    (a_screen_readers_click_needs_no_press,),
    (a_screen_readers_click_works_after_a_hint_has_overtaken_a_press,),
]


class QuietFiles(http.server.SimpleHTTPRequestHandler):
    def log_message(self, *_):
        pass


def main():
    program = os.environ.get("CHROME_PATH") or shutil.which("chromium") or sys.exit("set CHROME_PATH")
    files = functools.partial(QuietFiles, directory=os.environ["SITE"])
    server = http.server.ThreadingHTTPServer(("127.0.0.1", 0), files)
    threading.Thread(target=server.serve_forever, daemon=True).start()
    site = f"http://127.0.0.1:{server.server_port}"
    with tempfile.TemporaryDirectory(ignore_cleanup_errors=True) as profile:
        with contextlib.closing(Chromium(program, profile)) as chromium:
            for check, *arguments in CHECKS:
                with contextlib.closing(Tab(chromium, site)) as tab:
                    check(tab, *arguments)


main()
