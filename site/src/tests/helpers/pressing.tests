// Presses places in the window, whatever is there, as a stray press does.
import test_tabs { BoundingBox, BrowserTab, css, wait }

pub type Pointer = mouse | finger

// Begins a press at a place in the window, whatever is there.
pub fn put_down(tab: BrowserTab, pointer: Pointer, place: (F64, F64)) {
  surface = if tab.count(css("dialog")) == 0 { css("html") } else { css("dialog") }
  corner = tab.bounding_box(surface)
  (x, y) = (place.0 - corner.x, place.1 - corner.y)
  if pointer == :finger { return tab.finger_down(surface, x, y) }
  tab.point_at(surface, x, y)
  tab.pointer_down()
}

pub fn lift(tab: BrowserTab, pointer: Pointer) {
  if pointer == :finger { tab.finger_up() } else { tab.pointer_up() }
}

pub fn press_at(tab: BrowserTab, pointer: Pointer, place: (F64, F64)) {
  put_down(tab, pointer, place)
  lift(tab, pointer)
}

pub fn middle_of(box: BoundingBox) -> (F64, F64) {
  (box.x + box.width / 2.0, box.y + box.height / 2.0)
}

// What the page says, what has the focus, and what's saved.
pub fn snapshot(tab: BrowserTab) -> (Text, List<Text>, Text?) {
  (tab.screen(), tab.texts(css(":focus, .previewed")), tab.stored(:local, "match"))
}

// Call this just as some controls have changed. It presses each place at once, and again as the 0.8
// seconds are about to end, and then holds a press until they're long over. None may do anything.
pub fn expect_ignored(tab: BrowserTab, pointer: Pointer, places: [(F64, F64)]) {
  untouched = snapshot(tab)
  for delay in [0ms, 780ms] {
    wait(delay)
    for place in places {
      press_at(tab, pointer, place)
      expect snapshot(tab) == untouched
    }
  }

  put_down(tab, pointer, places.last() else panic("there's something to press"))
  wait(2s)
  lift(tab, pointer)
  wait(1s)
  expect snapshot(tab) == untouched
}
