// Starting, interrupting and resuming a match.
import test_tabs { css, wait }
import ./tests/helpers/old_saves
import ./tests/helpers/visitor { begin_match, open_game, row_for, status, story, undo }

with test_tabs

test "two people take turns, and undoing a pounce brings its victim back" {
  set_time_limit(120s)
  tab = open_game()
  begin_match(tab, "friend", 1)
  undo(tab, "Ember the fox", "Back west, 3 strides")
  wait(1s)
  expect status(tab) == "Silver's turn. Pick a ringed animal."
  expect tab.texts(css(".roster.russet .caught b")) == ["Bracken", "Clove"]

  undo(tab, "Slate the fox", "Leap south-east")
  expect story(tab) == ["Slate pounced on Bracken.", "Ember trotted 3 strides."]
  expect tab.texts(css(".ready b")) == ["Ember", "Conker", "Hazel", "Bracken"]
  for name in ["Hazel the hare", "Bracken the hare", "Hazel the hare"] {
    tab.press("h")
    expect tab.texts(css(".offers h2")) == [name]
  }

  // Ember is now on Mist's mark. Two of its leaps end on bare snow, and one leads to Silver's den.
  tab.press("f")
  expect tab.texts(css(".dead-end .route")) == ["Leap north-west", "Leap east", "Leap south"]
  expect tab.texts(css(".dead-end .outlook")) == ["dead end", "dead end", "dead end"]
}

test "a new match drops an undo that's being shown, or the computer's reply" {
  set_time_limit(120s)
  tab = open_game()
  tab.click("Ember the fox")
  tab.click(row_for("Back west, 3 strides"))
  wait(each(300ms, 1400ms))
  begin_match(tab, "cub", 1)
  expect status(tab) == "Your turn. Pick a ringed animal."
  wait(2s)
  expect story(tab).is_empty() and status(tab) == "Your turn. Pick a ringed animal."
  expect tab.is_visible("The Cub")
}

test "a field has to have a number in range, and canceling changes nothing" {
  set_time_limit(120s)
  tab = open_game()
  tab.click("New match")
  tab.click(css("#elder"))
  for mistake in ["", "0", "10000", "snow"] {
    tab.type(css("#field"), "7")
    tab.type(css("#field"), mistake)
    tab.press("enter")
    expect tab.is_visible("A new match")
  }

  tab.click("Cancel")
  expect tab.is_visible("Snowfield 1") and tab.is_visible("The Tracker")
}

test "a reload keeps the match, and the computer still takes its turn" {
  set_time_limit(120s)
  tab = open_game()
  begin_match(tab, "cub", 2)
  tab.click("Ember the fox")
  tab.double_click(css("li:first-child .route"))
  first_undo = story(tab)
  expect first_undo.size == 1

  tab.reload()
  wait(2500ms)
  expect tab.is_visible("Snowfield 2") and tab.is_visible("The Cub")
  expect story(tab)[1..] == first_undo
}

test "a match that an earlier version saved resumes where it was" {
  set_time_limit(120s)
  tab = open_game(saved: old_saves.without_counts)
  expect story(tab) == ["Slate trotted 1 stride.", "Ember pounced on Birch."]
  expect status(tab) == "Russet's turn. Pick a ringed animal."
}

test "a saved match keeps an undo that the computer would no longer choose" {
  set_time_limit(120s)
  tab = open_game(saved: old_saves.cubs_dead_end)
  expect story(tab) == ["Pearl bounded 2 strides.", "Conker wove 1 stride."]
  expect tab.texts(css("#standing-pearl")) == ["cut off"]
  expect status(tab) == "Your turn. Pick a ringed animal."
}

test "a saved undo that breaks the rules is dropped" {
  set_time_limit(120s)
  cheat = `{"setup":{"field":1,"rival":null},"undone":[{"animal":"ember","from":34,"to":39}]}`
  tab = open_game(saved: cheat)
  expect story(tab).is_empty() and status(tab) == "Russet's turn. Pick a ringed animal."
}

test "the sound stays off after a reload" {
  set_time_limit(120s)
  tab = open_game()
  tab.click("Mute")
  tab.reload()
  expect tab.is_visible("Unmute")
}

test "clicking at random never breaks the page" {
  set_time_limit(120s)
  tab = open_game()
  tab.set_frame_rate(1)
  tab.run_random_steps(40)
}

test "the status line says what to do next, and an animal's button lets go of it again" {
  set_time_limit(120s)
  tab = open_game()
  begin_match(tab, "friend", 1)
  tab.click("Ember the fox")
  expect status(tab) == "Russet's turn. Choose where it came from."
  tab.hover(row_for("Back west, 2 strides"))
  expect status(tab) == "Russet's turn. Press that marker to go."
  tab.click("Ember the fox")
  expect status(tab) == "Russet's turn. Pick a ringed animal."
  expect tab.is_visible("It's dawn. Undo the night.")
}

test "while a pounce is undone, the status line says who is back" {
  set_time_limit(120s)
  tab = open_game()
  begin_match(tab, "friend", 1)
  undo(tab, "Ember the fox", "Back west, 3 strides")
  tab.click("Slate the fox")
  tab.click(row_for("Leap south-east"))
  wait(500ms)
  expect status(tab) == "Slate undoes a pounce. Bracken is back!"
  wait(1s)
  expect status(tab) == "Russet's turn. Pick a ringed animal."
}

test "a saved match whose text is cut short gives way to the first field" {
  set_time_limit(120s)
  tab = open_game(saved: `{"setup":{"field":28,"ri`)
  expect tab.is_visible("Snowfield 1") and tab.is_visible("The Tracker")
  expect status(tab) == "Your turn. Pick a ringed animal."
}
