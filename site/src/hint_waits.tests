// Presses on undos that come as the undos change. In a test, a hint takes 10 ms.
import test_tabs { BrowserTab, css, wait }
import ./visitor {
  Pointer, begin_match, calm, lift, middle_of, open_for, press_at, put_down, story,
}

with test_tabs

// On this field, the first hint is for Ember.
fn open_match(pointer: Pointer) -> BrowserTab {
  tab = open_for(pointer)
  calm(tab)
  begin_match(tab, "friend", 6190)
  tab
}

fn row(route: Str) -> Text { css(".route", text: route) }

fn only_shows_the_hint(tab: BrowserTab) -> Bool {
  story(tab).is_empty()
    and tab.texts(css(".offers h2, .previewed .route"))
      == ["Ember the fox", "Back south-west, 3 strides"]
}

test "a hint that comes during a click, or just before it, doesn't turn it into another undo" {
  set_time_limit(120s)
  tab = open_match(:mouse)
  tab.click("Conker the stoat")
  place = middle_of(tab.bounding_box(row("Back west")))
  tab.click("Hint")
  put_down(tab, :mouse, place)
  wait(15ms)
  lift(tab, :mouse)
  expect only_shows_the_hint(tab)
  wait(100ms)
  press_at(tab, :mouse, place)
  wait(2s)
  expect only_shows_the_hint(tab)

  tab.click(row("Back south-west, 3 strides"))
  expect story(tab) == ["Ember trotted 3 strides."]
  expect tab.stored(:local, "match")?.contains(`"take_backs":0,"hints":1,`) == true

  begin_match(tab, "friend", 6190)
  tab.click("Conker the stoat")
  tab.click(row("Back west"))
  expect story(tab) == ["Conker wove 1 stride."]
}
