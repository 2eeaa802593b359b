// Points at the snow, and reads its pixels. Spots are given by column and row from the middle.
import test_tabs { BrowserTab, TestColor, css }
import ../../rules/grid

pub fn board() -> Text { css("#board") }

// This is worked out apart from the page's own layout, so that a slip there shows.
pub fn pixel_of(tab: BrowserTab, column: F64, row: F64) -> (F64, F64) {
  scale = tab.bounding_box(board()).width / 1000.0
  ((500.0 + 106.0 * column + 53.0 * row) * scale, (452.0 + 88.0 * row) * scale)
}

pub fn hover_at(tab: BrowserTab, column: F64, row: F64) {
  (x, y) = pixel_of(tab, column, row)
  tab.point_at(board(), x, y)
}

pub fn click_at(tab: BrowserTab, column: F64, row: F64) {
  hover_at(tab, column, row)
  tab.pointer_down()
  tab.pointer_up()
}

pub fn tap_at(tab: BrowserTab, column: F64, row: F64) {
  (x, y) = pixel_of(tab, column, row)
  tab.finger_down(board(), x, y)
  tab.finger_up()
}

pub type Ink = bare | print | russet | silver | other

pub fn ink_at(tab: BrowserTab, column: F64, row: F64) -> Ink {
  (x, y) = pixel_of(tab, column, row)
  color = tab.color_at(board(), x, y)
  if color.a == 0 { return :bare }
  if is_near(color, 104, 121, 171) { return :print }
  if is_near(color, 200, 72, 22) { return :russet }
  if is_near(color, 28, 104, 178) { :silver } else { :other }
}

// The color at each spot, which shows who stands there, and whether it has a pounce's mark.
pub fn picture(tab: BrowserTab) -> List<TestColor> {
  grid.offsets.map(spot => {
    (x, y) = pixel_of(tab, F64(spot.column), F64(spot.row))
    tab.color_at(board(), x, y)
  })
}

fn is_near(color: TestColor, red: Int, green: Int, blue: Int) -> Bool {
  (color.r - red).abs() + (color.g - green).abs() + (color.b - blue).abs() < 75
}
