// A first press can bring a button that drops undos under the finger, in time for a second.
import test_tabs { BrowserTab, css, wait }
import ./finished { Example }
import ./visitor { Pointer, calm, open_for, press_at, saved_text, settle, status, story }

with test_tabs

// This has ten undos, between two friends.
fn open_level_match(pointer: Pointer) -> BrowserTab {
  tab = open_for(pointer)
  calm(tab)
  tab.store(:local, "match", saved_text(Example.silver_truer.played(), none, field: 28))
  settle()
  tab
}

fn has_take_backs(tab: BrowserTab, count: Int) -> Bool {
  tab.stored(:local, "match")?.contains("\"take_backs\":{count},") == true
}

test "on a phone, tapping a line twice only looks back" {
  set_time_limit(120s)
  tab = open_level_match(:finger)
  tab.scroll_by(css("h1"), 0.0, 2000.0)
  press_at(tab, :finger, (251.0, 484.0))
  wait(each(300ms, 600ms))
  press_at(tab, :finger, (251.0, 484.0))
  wait(2s)
  expect status(tab) == "Undo 5 of 10" and has_take_backs(tab, 0)

  press_at(tab, :finger, (251.0, 484.0))
  expect story(tab).size == 4 and has_take_backs(tab, 1)
  expect status(tab) == "Russet's turn. Pick a ringed animal."
}
