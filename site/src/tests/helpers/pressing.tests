// Presses places in the window, whatever is there, as a stray press does.
import test_tabs { BoundingBox, BrowserTab, css, wait }
import ./visitor { Device, saved_match }

// Begins a press at a place in the window, whatever is there.
pub fn put_down(tab: BrowserTab, device: Device, place: (F64, F64)) {
  surface = if tab.count(css("dialog")) == 0 { css("html") } else { css("dialog") }
  corner = tab.bounding_box(surface)
  (x, y) = (place.0 - corner.x, place.1 - corner.y)
  if device == :phone { return tab.finger_down(surface, x, y) }
  tab.point_at(surface, x, y)
  tab.pointer_down()
}

pub fn lift(tab: BrowserTab, device: Device) {
  if device == :phone { tab.finger_up() } else { tab.pointer_up() }
}

pub fn press_at(tab: BrowserTab, device: Device, place: (F64, F64)) {
  put_down(tab, device, place)
  lift(tab, device)
}

pub fn middle_of(box: BoundingBox) -> (F64, F64) {
  (box.x + box.width / 2.0, box.y + box.height / 2.0)
}

// What the page says, what has the focus, and what's saved.
pub fn snapshot(tab: BrowserTab) -> (Text, List<Text>, Text?) {
  (tab.screen(), tab.texts(css(":focus, .previewed")), saved_match(tab))
}

// Call this just as some controls have changed. It presses each place at once, and again as the 0.8
// seconds are about to end, and then holds a press until they're long over. None may do anything.
pub fn expect_ignored(tab: BrowserTab, device: Device, places: [(F64, F64)]) {
  untouched = snapshot(tab)
  for delay in [0ms, 780ms] {
    wait(delay)
    for place in places {
      press_at(tab, device, place)
      expect snapshot(tab) == untouched
    }
  }

  put_down(tab, device, places.last() else panic("there's something to press"))
  wait(2s)
  lift(tab, device)
  wait(1s)
  expect snapshot(tab) == untouched
}
