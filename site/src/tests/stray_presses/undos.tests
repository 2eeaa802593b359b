// Presses on undos that come as the undos change. In a test, a hint takes 10 ms.
import test_tabs { BrowserTab, css, wait }
import ../helpers/matches { Match, match_of }
import ../helpers/pressing { expect_ignored, lift, middle_of, press_at, put_down }
import ../helpers/snow { board, hover_at, pixel_of }
import ../helpers/visitor {
  Device, begin_match, calm, has_counts, previewed, resume, row_for, story, take_in,
}

with test_tabs

// On this field, the first hint is for Ember.
fn new_match() -> Match { match_of(6190, none, []) }

fn only_shows_the_hint(tab: BrowserTab) -> Bool {
  story(tab).is_empty() and previewed(tab) == ["Ember the fox", "Back south-west, 3 strides"]
}

test "a hint that comes during a click, or just before it, doesn't turn it into another undo" {
  set_time_limit(120s)
  tab = resume(new_match())
  calm(tab)
  tab.click("Conker the stoat")
  place = middle_of(tab.bounding_box(row_for("Back west")))
  tab.click("Hint")
  put_down(tab, :desktop, place)
  wait(15ms)
  lift(tab, :desktop)
  expect only_shows_the_hint(tab)
  wait(100ms)
  press_at(tab, :desktop, place)
  wait(2s)
  expect only_shows_the_hint(tab)

  tab.click(row_for("Back south-west, 3 strides"))
  expect story(tab) == ["Ember trotted 3 strides."]
  expect has_counts(tab, 0, 1)

  begin_match(tab, "friend", 6190)
  tab.click("Conker the stoat")
  tab.click(row_for("Back west"))
  expect story(tab) == ["Conker wove 1 stride."]
}

type Form = row | marker

fn place_of(tab: BrowserTab, column: F64, row: F64) -> (F64, F64) {
  field = tab.bounding_box(board())
  (x, y) = pixel_of(tab, column, row)
  (field.x + x, field.y + y)
}

// The last of these is the hint's.
fn embers_undos(tab: BrowserTab, form: Form) -> List<(F64, F64)> {
  if form == :row {
    return tab.bounding_boxes(css(".offers button")).map(middle_of)
  }

  [(1.0, 1.0), (2.0, 1.0), (3.0, 1.0), (-1.0, 2.0), (-2.0, 3.0), (-3.0, 4.0)].map(
    ((column, row)) => place_of(tab, column, row)
  )
}

fn scroll_to(tab: BrowserTab, form: Form) {
  tab.scroll_by(css(".second-thoughts"), 0.0, if form == :row { 2000.0 } else { -2000.0 })
}

test "each time a hint is shown, every undo ignores a press that begins in the next 0.8 seconds" {
  set_time_limit(240s)
  device = each(Device.all)
  tab = resume(new_match(), device)
  calm(tab)
  for form in Form.all {
    tab.press("?")
    wait(10ms)
    scroll_to(tab, form)
    expect_ignored(tab, device, embers_undos(tab, form))
    expect only_shows_the_hint(tab)
  }
}

test "whatever changes during a press on an undo, it makes no other" {
  set_time_limit(240s)
  device = each(Device.all)
  tab = resume(new_match(), device)
  calm(tab)
  for form in Form.all {
    // These pick Ember, ask for a hint with Ember picked, and ask for one with Conker picked.
    for (before, during) in [("s", "f"), ("f", "?"), ("s", "?")] {
      tab.press(before)
      scroll_to(tab, form)
      place = if form == :marker and before == "s" {
        place_of(tab, -2.0, 1.0)
      } else {
        embers_undos(tab, form)[0]
      }

      put_down(tab, device, place)
      tab.press(during)
      wait(1s)
      lift(tab, device)
      expect if during == "?" { only_shows_the_hint(tab) } else { story(tab).is_empty() }
    }
  }
}

test "nor does a click that slides to another marker, or Enter on a row that a hint has replaced" {
  set_time_limit(120s)
  tab = resume(new_match())
  calm(tab)
  tab.press("f")
  put_down(tab, :desktop, place_of(tab, 1.0, 1.0))
  hover_at(tab, 2.0, 1.0)
  lift(tab, :desktop)
  expect story(tab).is_empty()

  tab.press("s")
  tab.focus(css(".offers li:first-child button"))
  tab.press("?")
  wait(1s)
  tab.press("enter")
  expect only_shows_the_hint(tab)
}

test "after the wait, one click makes an undo, even if the mouse came to its marker meanwhile" {
  set_time_limit(120s)
  tab = resume(new_match())
  calm(tab)
  tab.press("?")
  wait(10ms)
  hover_at(tab, 2.0, 1.0)
  take_in()
  tab.pointer_down()
  tab.pointer_up()
  expect story(tab) == ["Ember trotted 2 strides."]
}
