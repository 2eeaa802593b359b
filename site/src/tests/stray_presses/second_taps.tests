// A first press can bring a button that drops undos under the finger, in time for a second.
import test_tabs { BrowserTab, css, wait }
import ../helpers/examples { Example }
import ../helpers/matches { Match }
import ../helpers/pressing { expect_ignored, lift, middle_of, press_at, put_down }
import ../helpers/visitor {
  Device, calm, has_counts, has_story_of, resume, settle, status, story, take_in,
}

with test_tabs

// This has ten undos, between two friends.
fn level_match() -> Match { Example.silver_truer.played() }

test "on a phone, tapping a line twice only looks back" {
  set_time_limit(120s)
  tab = resume(level_match(), :phone)
  calm(tab)
  tab.scroll_by(css("h1"), 0.0, 2000.0)
  press_at(tab, :phone, (251.0, 484.0))
  wait(each(300ms, 600ms))
  press_at(tab, :phone, (251.0, 484.0))
  wait(2s)
  expect status(tab) == "Undo 5 of 10" and has_counts(tab, 0, 0)

  press_at(tab, :phone, (251.0, 484.0))
  expect story(tab).size == 4 and has_counts(tab, 1, 0)
  expect status(tab) == "Russet's turn. Pick a ringed animal."
}

fn play_from_here(tab: BrowserTab) -> (F64, F64) { middle_of(tab.bounding_box("Play from here")) }

test "however a line is pressed, “Play from here” ignores a press that begins in the next 0.8 seconds" {
  set_time_limit(240s)
  device = each(Device.all)
  tab = resume(level_match(), device)
  calm(tab)

  // The button appears, then stays for another line, and then for the same line again.
  for line in [css("#line-9"), css("#line-0"), css("#line-0")] {
    if device == :phone { tab.tap(line) } else { tab.click(line) }
    expect_ignored(tab, device, [play_from_here(tab)])
  }

  tab.press_in(css("#line-1"), "enter")
  expect_ignored(tab, device, [play_from_here(tab)])

  put_down(tab, device, play_from_here(tab))
  tab.press_in(css("#line-2"), "enter")
  wait(1s)
  lift(tab, device)
  expect status(tab) == "Undo 8 of 10" and has_counts(tab, 0, 0)
}

test "it takes a press that begins any later, and the keyboard and “Take back” don't wait" {
  set_time_limit(120s)
  tab = resume(level_match())
  calm(tab)
  tab.click(css("#line-1"))
  take_in()
  tab.press("left")
  tab.click("Play from here")
  expect story(tab).size == 7

  tab.click(css("#line-1"))
  tab.press_in("Play from here", "enter")
  expect story(tab).size == 5

  tab.click(css("#line-1"))
  tab.click("Take back")
  expect story(tab).size == 4
}

test "on a small phone, tapping “New match” twice only opens its dialog" {
  set_time_limit(120s)
  tab = resume(level_match(), :phone)
  calm(tab)
  tab.resize(375, 610)
  tab.scroll_by(css(".second-thoughts"), 0.0, 2000.0)
  place = middle_of(tab.bounding_box("New match"))
  press_at(tab, :phone, place)
  wait(600ms)
  press_at(tab, :phone, place)
  expect tab.is_visible("A new match") and has_story_of(tab, level_match())

  wait(300ms)
  press_at(tab, :phone, place)
  settle()
  expect not tab.is_visible("A new match") and story(tab).is_empty()
}

// "Take back" never waits, so nothing that goes away at a tap may lie over it.
test "in no window is a dialog's button over “Take back”" {
  set_time_limit(240s)
  tab = resume(level_match(), :phone)
  calm(tab)
  for (opener, closer) in [("How to play", "Back to the snow"), ("New match", "Cancel")] {
    tab.click(opener)
    for (width, height) in [
      (390, 844), (320, 568), (375, 667), (667, 375), (844, 390), (768, 1024),
    ] {
      tab.resize(width, height)
      tab.hover(closer)
      take_back = tab.bounding_box(css("#take-back"))
      expect not tab.bounding_boxes(css("dialog button")).any(button => button.overlaps(take_back))
    }

    tab.click(closer)
  }
}

test "a double click on an undo doesn't go on to look back" {
  set_time_limit(120s)
  tab = resume(Example.tracker_cuts_off.played())
  tab.click("Conker the stoat")
  tab.double_click(css("li:nth-child(2) .route"))
  expect story(tab).size == 5 and status(tab) == "Conker walks back…"
}
