// Picking an animal and making its undo, by mouse, finger and keyboard. The tests of the other
// rules are in tests/.
//
// On the first field, Ember stands at (0, 1), at the end of a straight trail from the west.
import test_tabs { css, wait }
import ./tests/helpers/matches { random_match }
import ./tests/helpers/snow { click_at, hover_at, ink_at, tap_at }
import ./tests/helpers/visitor {
  Device, begin_match, open_game, previewed, resume, row_for, settle, standing, status, story, undo,
}

with test_tabs

test "the first turn goes as README.md shows" {
  set_time_limit(120s)
  device = each(Device.all)
  tab = open_game(device)
  expect tab.is_visible("Snowfield 1") and tab.is_visible("The Tracker")
  if device == :phone { tap_at(tab, 0.0, 0.0) } else { click_at(tab, 0.0, 0.0) }
  expect standing(tab, :hazel) == "3 to go"
  expect tab.texts(css(".offers button")) == [
    "1 Back north-west, north-east 2 to go",
    "2 Back east, north-west 3 to go Delays Rime by 1.",
    "3 Back east, north-east 3 to go",
  ]

  if device == :phone { tap_at(tab, 1.0, -1.0) } else { hover_at(tab, 1.0, -1.0) }
  expect previewed(tab) == ["Hazel the hare", "Back east, north-west"]
  if device == :phone { tap_at(tab, 1.0, -1.0) } else { click_at(tab, 1.0, -1.0) }
  wait(4s)
  expect tab.texts(css(".story button"))
    == ["Rime wove 2 strides.", "Hazel bounded 2 strides. Delays Rime by 1."]
  expect status(tab) == "Your turn. Pick a ringed animal."
}

test "an undo walks an animal back, and erases just the prints that it passes" {
  set_time_limit(120s)
  tab = open_game()
  expect [-0.5, -1.5, -2.5].all(column => ink_at(tab, column, 1.0) == :print)
  click_at(tab, 0.0, 1.0)
  click_at(tab, -2.0, 1.0)
  wait(1200ms)
  expect [0.0, -0.5, -1.25].all(column => ink_at(tab, column, 1.0) == :bare)
  expect ink_at(tab, -2.5, 1.0) == :print and ink_at(tab, -1.93, 0.86) == :russet
}

test "a click on bare snow lets go of an animal" {
  set_time_limit(120s)
  tab = open_game()
  click_at(tab, 0.0, 1.0)
  settle()
  expect ink_at(tab, -1.13, 1.0) == :russet
  click_at(tab, -4.0, 3.0)
  click_at(tab, -2.0, 1.0)
  wait(1200ms)
  expect ink_at(tab, -1.5, 1.0) == :print
}

test "a finger's first tap on a marker only shows the undo" {
  set_time_limit(120s)
  tab = open_game(:phone)
  tap_at(tab, 0.0, 1.0)
  tap_at(tab, -2.0, 1.0)
  wait(1200ms)
  expect ink_at(tab, -0.5, 1.0) != :bare
  tap_at(tab, -2.0, 1.0)
  wait(1200ms)
  expect ink_at(tab, -0.5, 1.0) == :bare
}

test "a rival or a caught hare can be looked at, but not moved" {
  set_time_limit(120s)
  tab = open_game()
  tab.click("Slate the fox")
  expect tab.has_text(css(".offers"), "Can only undo the pounce") and tab.count(css(".route")) == 0
  tab.click("Clove the hare")
  expect tab.is_visible("Comes back if Silver's fox or stoat undoes the pounce.")
  expect tab.count(css(".route")) == 0
}

test "an undo can be made from the keyboard" {
  set_time_limit(120s)
  tab = open_game()
  tab.press("h")
  expect tab.texts(css(".offers h2")) == ["Hazel the hare"]
  tab.press("escape")
  tab.press("1")
  expect tab.count(css(".offers")) == 0

  tab.press("f")
  tab.key_down("2")
  tab.key_repeat("2")
  tab.key_up("2")
  expect tab.texts(css(".previewed .route")) == ["Back west, 2 strides"]
  tab.press("2")
  expect story(tab) == ["Ember trotted 2 strides."]
}

test "two people take turns, and undoing a pounce brings its victim back" {
  set_time_limit(120s)
  tab = open_game()
  begin_match(tab, "friend", 1)
  undo(tab, "Ember the fox", "Back west, 3 strides")
  wait(1s)
  expect status(tab) == "Silver's turn. Pick a ringed animal."
  expect tab.texts(css(".roster.russet .caught b")) == ["Bracken", "Clove"]

  undo(tab, "Slate the fox", "Leap south-east")
  expect story(tab) == ["Slate pounced on Bracken.", "Ember trotted 3 strides."]
  expect tab.texts(css(".ready b")) == ["Ember", "Conker", "Hazel", "Bracken"]
  for name in ["Hazel the hare", "Bracken the hare", "Hazel the hare"] {
    tab.press("h")
    expect tab.texts(css(".offers h2")) == [name]
  }

  // Ember is now on Mist's mark. Two of its leaps end on bare snow, and one leads to Silver's den.
  tab.press("f")
  expect tab.texts(css(".dead-end .route")) == ["Leap north-west", "Leap east", "Leap south"]
  expect tab.texts(css(".dead-end .outlook")) == ["dead end", "dead end", "dead end"]
}

test "the status line says what to do next, and an animal's button lets go of it again" {
  set_time_limit(120s)
  tab = open_game()
  begin_match(tab, "friend", 1)
  tab.click("Ember the fox")
  expect status(tab) == "Russet's turn. Choose where it came from."
  tab.hover(row_for("Back west, 2 strides"))
  expect status(tab) == "Russet's turn. Press that marker to go."
  tab.click("Ember the fox")
  expect status(tab) == "Russet's turn. Pick a ringed animal."
  expect tab.is_visible("It's dawn. Undo the night.")
}

test "while a pounce is undone, the status line says who is back" {
  set_time_limit(120s)
  tab = open_game()
  begin_match(tab, "friend", 1)
  undo(tab, "Ember the fox", "Back west, 3 strides")
  tab.click("Slate the fox")
  tab.click(row_for("Leap south-east"))
  wait(500ms)
  expect status(tab) == "Slate undoes a pounce. Bracken is back!"
  wait(1s)
  expect status(tab) == "Russet's turn. Pick a ringed animal."
}

test "the page says when a side has to wait" {
  set_time_limit(120s)
  tab = resume(random_match(none, it => {
    it.finish() is none and it.turn == :russet and it.undone.first()?.animal.side == :russet
  }))

  expect status(tab) == "Silver has no undo. Russet's turn."
}

test "clicking at random never breaks the page" {
  set_time_limit(120s)
  tab = open_game()
  tab.set_frame_rate(1)
  tab.run_random_steps(40)
}
