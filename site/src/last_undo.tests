// Presses that come as a match ends. On snowfield 22, the Elder wins with an undo of Pearl's.
import test_tabs { BrowserTab, css }
import ./tests/helpers/examples { Example }
import ./tests/helpers/visitor {
  await_the_ending, calm, open_game, play_out, save_elsewhere, saved_match, settle, status, story,
  take_in,
}

with test_tabs

fn silvers_player(tab: BrowserTab) -> Text { tab.texts(css(".roster.silver header p"))[0] }

test "“New match” starts from the present rival, and Escape drops the one that's chosen there" {
  set_time_limit(240s)
  tab = open_game()
  calm(tab)
  play_out(tab, Example.elder_wins.played())
  expect tab.is_visible("Silver wins")
  saved = saved_match(tab)
  tab.click("New match")
  expect tab.is_visible("A new match") and tab.is_checked(css("#elder"))
  tab.click(css("#cub"))
  tab.press("escape")
  expect not tab.is_visible("A new match") and silvers_player(tab) == "The Elder"
  expect saved_match(tab) == saved
}

test "“Rematch” keeps the field and the rival, and “Fresh snow” keeps just the rival" {
  set_time_limit(240s)
  (tab, finished) = (open_game(), Example.elder_wins.played())
  calm(tab)
  for (button, keeps_the_field) in [("Rematch", true), ("Fresh snow", false)] {
    save_elsewhere(tab, finished)
    await_the_ending(tab)
    take_in()
    tab.click(button)
    settle()
    expect tab.is_visible("Snowfield 22") == keeps_the_field and silvers_player(tab) == "The Elder"
    expect story(tab).is_empty() and status(tab) == "Your turn. Pick a ringed animal."
  }
}
