// What a reload keeps, and what becomes of an old or damaged save.
import test_tabs { css, wait }
import ./helpers/old_saves
import ./helpers/visitor { begin_match, open_game, status, story, undo }

with test_tabs

test "a reload keeps the match, and the computer still takes its turn" {
  set_time_limit(120s)
  tab = open_game()
  begin_match(tab, "cub", 2)
  tab.click("Ember the fox")
  tab.double_click(css("li:first-child .route"))
  first_undo = story(tab)
  expect first_undo.size == 1

  tab.reload()
  wait(2500ms)
  expect tab.is_visible("Snowfield 2") and tab.is_visible("The Cub")
  expect story(tab)[1..] == first_undo
}

test "a match that an earlier version saved resumes where it was" {
  set_time_limit(120s)
  tab = open_game(saved: old_saves.without_counts)
  expect story(tab) == ["Slate trotted 1 stride.", "Ember pounced on Birch."]
  expect status(tab) == "Russet's turn. Pick a ringed animal."
}

test "a saved match keeps an undo that the computer would no longer choose" {
  set_time_limit(120s)
  tab = open_game(saved: old_saves.cubs_dead_end)
  expect story(tab) == ["Pearl bounded 2 strides.", "Conker wove 1 stride."]
  expect tab.texts(css("#standing-pearl")) == ["cut off"]
  expect status(tab) == "Your turn. Pick a ringed animal."
}

test "a saved undo that breaks the rules is dropped" {
  set_time_limit(120s)
  cheat = `{"setup":{"field":1,"rival":null},"undone":[{"animal":"ember","from":34,"to":39}]}`
  tab = open_game(saved: cheat)
  expect story(tab).is_empty() and status(tab) == "Russet's turn. Pick a ringed animal."
}

test "a saved match whose text is cut short gives way to the first field" {
  set_time_limit(120s)
  tab = open_game(saved: `{"setup":{"field":28,"ri`)
  expect tab.is_visible("Snowfield 1") and tab.is_visible("The Tracker")
  expect status(tab) == "Your turn. Pick a ringed animal."
}

test "a match goes on when it can't be saved" {
  set_time_limit(120s)
  tab = open_game()
  tab.set_storage_full(true)
  begin_match(tab, "friend", 1)
  undo(tab, "Ember the fox", "Back west, 3 strides")
  undo(tab, "Slate the fox", "Leap south-east")
  expect story(tab) == ["Slate pounced on Bracken.", "Ember trotted 3 strides."]
}

test "the sound stays off after a reload" {
  set_time_limit(120s)
  tab = open_game()
  tab.click("Mute")
  tab.reload()
  expect tab.is_visible("Unmute")
}
