// On the first field, Ember stands at (0, 1), at the end of a straight trail from the west.
import test_tabs { css, wait }
import ./tests/helpers/snow { click_at, hover_at, ink_at, tap_at }
import ./tests/helpers/visitor { open_game, row_for, settle, story }

with test_tabs

test "an undo walks an animal back, and erases just the prints that it passes" {
  set_time_limit(120s)
  tab = open_game()
  expect [-0.5, -1.5, -2.5].all(column => ink_at(tab, column, 1.0) == :print)
  click_at(tab, 0.0, 1.0)
  click_at(tab, -2.0, 1.0)
  wait(1200ms)
  expect [0.0, -0.5, -1.25].all(column => ink_at(tab, column, 1.0) == :bare)
  expect ink_at(tab, -2.5, 1.0) == :print and ink_at(tab, -1.93, 0.86) == :russet
}

test "a click on bare snow lets go of an animal" {
  set_time_limit(120s)
  tab = open_game()
  click_at(tab, 0.0, 1.0)
  settle()
  expect ink_at(tab, -1.13, 1.0) == :russet
  click_at(tab, -4.0, 3.0)
  click_at(tab, -2.0, 1.0)
  wait(1200ms)
  expect ink_at(tab, -1.5, 1.0) == :print
}

test "pointing at a rival shows its way home" {
  set_time_limit(120s)
  tab = open_game()
  expect ink_at(tab, 1.0, -1.0) == :bare
  hover_at(tab, 1.0, 0.0)
  settle()
  expect ink_at(tab, 1.0, -1.0) == :silver
}

test "a finger's first tap on a marker only shows the undo" {
  set_time_limit(120s)
  tab = open_game(:phone)
  tap_at(tab, 0.0, 1.0)
  tap_at(tab, -2.0, 1.0)
  wait(1200ms)
  expect ink_at(tab, -0.5, 1.0) != :bare
  tap_at(tab, -2.0, 1.0)
  wait(1200ms)
  expect ink_at(tab, -0.5, 1.0) == :bare
}

test "the rosters say how far each animal is from home" {
  set_time_limit(120s)
  tab = open_game()
  expect tab.texts(css(".roster.russet small"))
    == ["4 to go", "3 to go", "3 to go", "caught", "caught"]
  expect tab.texts(css(".roster.silver small"))
    == ["4 to go", "2 to go", "caught", "caught", "4 to go"]
  expect tab.texts(css(".ready b")) == ["Ember", "Conker", "Hazel"]
}

test "an undo does what its forecast said" {
  set_time_limit(120s)
  tab = open_game()
  tab.click("Hazel the hare")
  expect tab.texts(css(".route"))
    == ["Back north-west, north-east", "Back east, north-west", "Back east, north-east"]
  expect tab.texts(css(".outlook")) == ["2 to go", "3 to go", "3 to go"]
  expect tab.texts(css(".setback")) == ["Delays Rime by 1."]

  tab.click(row_for("Back east, north-west"))
  expect tab.texts(css("#standing-hazel, #standing-rime")) == ["3 to go", "3 to go"]
}

test "a rival or a caught hare can be looked at, but not moved" {
  set_time_limit(120s)
  tab = open_game()
  tab.click("Slate the fox")
  expect tab.has_text(css(".offers"), "Can only undo the pounce") and tab.count(css(".route")) == 0
  tab.click("Clove the hare")
  expect tab.is_visible("Comes back if Silver's fox or stoat undoes the pounce.")
  expect tab.count(css(".route")) == 0
}

test "an undo can be made from the keyboard" {
  set_time_limit(120s)
  tab = open_game()
  tab.press("h")
  expect tab.texts(css(".offers h2")) == ["Hazel the hare"]
  tab.press("escape")
  tab.press("1")
  expect tab.count(css(".offers")) == 0

  tab.press("f")
  tab.key_down("2")
  tab.key_repeat("2")
  tab.key_up("2")
  expect tab.texts(css(".previewed .route")) == ["Back west, 2 strides"]
  tab.press("2")
  expect story(tab) == ["Ember trotted 2 strides."]
}

test "the rules open over the match, and keep its keys from it" {
  set_time_limit(120s)
  tab = open_game()
  tab.click("How to play")
  expect tab.is_visible("Reading the snow")
  tab.press("f")
  tab.click("Back to the snow")
  expect not tab.is_visible("Reading the snow") and tab.count(css(".offers")) == 0
}

test "the rules explain second thoughts, and list their keys" {
  set_time_limit(120s)
  tab = open_game()
  tab.click("How to play")
  rules = tab.texts(css(".help p")).join(" ")
  for name in ["Take back", "Hint", "Play from here", "Back to now"] {
    expect rules.contains("“{name}”")
  }

  expect rules.contains("faint outline") and rules.contains("arrowhead")
  for command in ["Take back", "Hint", "The undo before", "The undo after"] {
    expect tab.texts(css(".help dl")).join(" ").contains(command)
  }
}

test "the page fits a phone" {
  set_time_limit(120s)
  tab = open_game(:phone)
  tab.tap("Conker the stoat")
  expect not tab.overflows_horizontally(css("html"))
}
