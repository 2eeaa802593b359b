// Starting another match, from the dialog or the ending card.
import test_tabs { BrowserTab, css, wait }
import ./helpers/examples { Example }
import ./helpers/visitor {
  await_the_ending, begin_match, calm, open_game, play_out, row_for, save_elsewhere, saved_match,
  settle, status, story, take_in,
}

with test_tabs

test "a new match drops an undo that's being shown, or the computer's reply" {
  set_time_limit(120s)
  tab = open_game()
  tab.click("Ember the fox")
  tab.click(row_for("Back west, 3 strides"))
  wait(each(300ms, 1400ms))
  begin_match(tab, "cub", 1)
  expect status(tab) == "Your turn. Pick a ringed animal."
  wait(2s)
  expect story(tab).is_empty() and status(tab) == "Your turn. Pick a ringed animal."
  expect tab.is_visible("The Cub")
}

test "a field has to have a number in range, and canceling changes nothing" {
  set_time_limit(120s)
  tab = open_game()
  tab.click("New match")
  tab.click(css("#elder"))
  for mistake in ["", "0", "10000", "snow"] {
    tab.type(css("#field"), "7")
    tab.type(css("#field"), mistake)
    tab.press("enter")
    expect tab.is_visible("A new match")
  }

  tab.click("Cancel")
  expect tab.is_visible("Snowfield 1") and tab.is_visible("The Tracker")
}

fn silvers_player(tab: BrowserTab) -> Text { tab.texts(css(".roster.silver header p"))[0] }

test "“New match” starts from the present rival, and Escape drops the one that's chosen there" {
  set_time_limit(240s)
  tab = open_game()
  calm(tab)
  play_out(tab, Example.elder_wins.played())
  expect tab.is_visible("Silver wins")
  saved = saved_match(tab)
  tab.click("New match")
  expect tab.is_visible("A new match") and tab.is_checked(css("#elder"))
  tab.click(css("#cub"))
  tab.press("escape")
  expect not tab.is_visible("A new match") and silvers_player(tab) == "The Elder"
  expect saved_match(tab) == saved
}

test "“Rematch” keeps the field and the rival, and “Fresh snow” keeps just the rival" {
  set_time_limit(240s)
  (tab, finished) = (open_game(), Example.elder_wins.played())
  calm(tab)
  for (button, keeps_the_field) in [("Rematch", true), ("Fresh snow", false)] {
    save_elsewhere(tab, finished)
    await_the_ending(tab)
    take_in()
    tab.click(button)
    settle()
    expect tab.is_visible("Snowfield 22") == keeps_the_field and silvers_player(tab) == "The Elder"
    expect story(tab).is_empty() and status(tab) == "Your turn. Pick a ringed animal."
  }
}
