// A browser keeps one match, however many tabs are open on it.
import test_tabs
import ./visitor { begin_match, open_game, settle, story, undo }

with test_tabs

test "a tab that was left open doesn't save over the undos that another has made" {
  set_time_limit(120s)
  playing = open_game()
  begin_match(playing, "friend", 1)
  left_open = open_game()
  undo(playing, "Ember the fox", "Back west, 3 strides")
  undo(playing, "Slate the fox", "Leap south-east")
  undo(left_open, "Conker the stoat", "Back east")

  playing.reload()
  settle()
  expect story(playing)
    == ["Conker wove 1 stride.", "Slate pounced on Bracken.", "Ember trotted 3 strides."]
}
