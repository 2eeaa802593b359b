// On the first field, Ember stands at (0, 1), at the end of a straight trail from the west.
import test_tabs { wait }
import ./visitor { click_at, hover_at, ink_at, open_game, settle, tap_at }

with test_tabs

test "an undo walks an animal back, and erases just the prints that it passes" {
  tab = open_game()
  expect [-0.5, -1.5, -2.5].all(column => ink_at(tab, column, 1.0) == :print)
  click_at(tab, 0.0, 1.0)
  click_at(tab, -2.0, 1.0)
  wait(1200ms)
  expect [0.0, -0.5, -1.25].all(column => ink_at(tab, column, 1.0) == :bare)
  expect ink_at(tab, -2.5, 1.0) == :print and ink_at(tab, -1.93, 0.86) == :russet
}

test "a click on bare snow lets go of an animal" {
  tab = open_game()
  click_at(tab, 0.0, 1.0)
  settle()
  expect ink_at(tab, -1.13, 1.0) == :russet
  click_at(tab, -4.0, 3.0)
  click_at(tab, -2.0, 1.0)
  wait(1200ms)
  expect ink_at(tab, -1.5, 1.0) == :print
}

test "pointing at a rival shows its way home" {
  tab = open_game()
  expect ink_at(tab, 1.0, -1.0) == :bare
  hover_at(tab, 1.0, 0.0)
  settle()
  expect ink_at(tab, 1.0, -1.0) == :silver
}

test "a finger's first tap on a marker only shows the undo" {
  tab = open_game(is_phone: true)
  tap_at(tab, 0.0, 1.0)
  tap_at(tab, -2.0, 1.0)
  wait(1200ms)
  expect ink_at(tab, -0.5, 1.0) != :bare
  tap_at(tab, -2.0, 1.0)
  wait(1200ms)
  expect ink_at(tab, -0.5, 1.0) == :bare
}
