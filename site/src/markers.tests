// Choosing among many undos. On snowfield 51, Conker opens with twenty.
import test_tabs { BrowserTab, css }
import ./tests/helpers/visitor { begin_match, open_game, story }

with test_tabs

fn with_conker_picked() -> BrowserTab {
  tab = open_game()
  tab.set_frame_rate(1)
  begin_match(tab, "friend", 51)
  tab.click("Conker the stoat")
  tab
}

fn type_label(tab: BrowserTab, label: Str) {
  for key in label.lower_ascii().chars { tab.press("{key}") }
}

test "typing the eleventh marker's label makes that undo, and not the first" {
  set_time_limit(120s)
  tab = with_conker_picked()
  tab.focus(css(".offers li:nth-child(11) button"))
  type_label(tab, tab.texts(css(".previewed .marker"))[0])
  expect story(tab) == ["Conker wove 3 strides."]
}

test "each marker's label, once typed, shows that undo and makes none" {
  set_time_limit(120s)
  tab = with_conker_picked()
  (labels, routes) = (tab.texts(css(".marker")), tab.texts(css(".route")))
  expect labels.size == 20
  for i, label in labels {
    type_label(tab, label)
    expect tab.texts(css(".previewed .route")) == [routes[i]]
  }
}
