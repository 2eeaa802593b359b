// "Hint", and how it's counted. In a test, a worker takes 10 ms.
import test_tabs { BrowserTab, css, wait }
import ../rules/animals { Animal }
import ../state/contest { Assists }
import ./helpers/examples { Example }
import ./helpers/matches { Match, match_of }
import ./helpers/snow { tap_at }
import ./helpers/visitor {
  begin_match, calm, has_counts, has_story_of, open_game, previewed, resume, row_for,
  save_elsewhere, saved_match, settle, standing, status, story, take_in, undo,
}

with test_tabs

fn hint(tab: BrowserTab) -> List<Text> {
  tab.click("Hint")
  wait(50ms)
  previewed(tab)
}

test "on snowfield 45, a hint finds a better undo than the one that's played from" {
  set_time_limit(120s)
  played = Example.tracker_cuts_off.played()
  tab = resume(played)
  calm(tab)
  tab.click(css(".story li:nth-child(3) button"))
  tab.press("right")
  expect status(tab) == "Undo 3 of 4" and tab.is_disabled("Hint")
  expect standing(tab, :ember) == "7 to go" and standing(tab, :hazel) == "3 to go"
  take_in()
  tab.click("Play from here")
  expect story(tab).size == 2 and status(tab) == "Your turn. Pick a ringed animal."
  expect hint(tab) == ["Hazel the hare", "Back north-east, 2 strides"]

  wait(2s)
  tab.press("escape")
  expect has_story_of(tab, played.without_last(2))
  undo(tab, "Hazel the hare", "Back north-east, 2 strides")
  tab.click(css(".story li:first-child button"))
  expect tab.texts(css(".looking-back p")) == ["Rime Back north-west, west, north-east"]
  expect tab.has_text(css(".story li:first-child"), "Cuts off Ember.")
}

test "on snowfield 125, a friend gets a hint for Silver, and its marker's key makes the undo" {
  set_time_limit(120s)
  first = (Animal.conker, "Back north-east, north-west, north-east")
  second = (Animal.pearl, "Back north-west, north-east")
  tab = resume(match_of(125, none, [first, second]))
  tab.press("backspace")
  tab.press("?")
  wait(50ms)
  expect previewed(tab) == ["Pearl the hare", "Back north-west, north-east"]
  tab.press(tab.texts(css(".previewed .marker"))[0])
  expect has_story_of(tab, match_of(125, none, [first, second]))
}

test "on snowfield 39, a hint is the Elder's whoever the rival is, and outlasts the pointer" {
  set_time_limit(120s)
  tab = resume(match_of(39, :cub, []))
  calm(tab)
  expected: List<Text> = ["Conker the stoat", "Back west, south-east"]

  // The mouse is at rest where another undo will be listed.
  tab.click("Conker the stoat")
  tab.hover(row_for("Back south-west"))
  tab.press("escape")
  tab.press("?")
  wait(1s)
  expect previewed(tab) == expected and tab.is_visible("The Elder would choose this.")

  tab.hover(row_for("Back west, north-west"))
  expect previewed(tab) == ["Conker the stoat", "Back west, north-west"]
  tab.hover("Ember the fox")
  tab.hover(css("h1"))
  expect previewed(tab) == expected

  tab.press("escape")
  tab.press("s")
  expect previewed(tab) == ["Conker the stoat"]
}

test "on snowfield 178, the ending owns up to a take-back and a hint that was asked for twice" {
  set_time_limit(120s)
  tab = resume(Example.cub_wins.played())
  calm(tab)
  ending = "Between you, you've told a night of 12 moves."
  true_undos = "True undos: Russet 2, Silver 1."
  expect tab.is_visible("Silver wins") and tab.texts(css(".ending p")) == [ending, true_undos]
  expect tab.is_disabled("Hint")

  take_in()
  tab.click(css(".ending button", text: "Take back"))
  expect story(tab).size == 10 and standing(tab, :birch) == "1 to go"
  expect not tab.is_visible("See what really happened")
  for _ in 0..2 {
    expect hint(tab) == ["Conker the stoat", "Back north-east, west"]
  }

  take_in()
  tab.click(css(".previewed .route"))
  wait(2s)
  for _ in 0..2 {
    expect tab.is_visible("Silver wins")
    expect tab.texts(css(".ending p")) == [ending, true_undos, "With 1 take-back and 1 hint."]
    tab.reload()
    settle()
  }

  take_in()
  tab.click("Play it forward")
  wait(6s)
  expect status(tab) == "Dawn: the opening scene, print for print."
  tab.click("Done")
  take_in()
  tab.click("Rematch")
  expect has_counts(tab, 0, 0)
}

test "there's no hint while an undo is shown, or on the computer's turn" {
  set_time_limit(120s)
  tab = open_game()
  calm(tab)
  expect tab.is_enabled("Hint")
  tab.click("Ember the fox")
  tab.click(row_for("Back west, 3 strides"))
  for doing in ["Ember walks back…", "Silver is reading the tracks…"] {
    expect status(tab) == doing and tab.is_disabled("Hint")
    tab.press("?")
    wait(450ms)
    expect previewed(tab).is_empty() and has_counts(tab, 0, 0)
  }
}

test "a hint that's overtaken is neither shown nor counted" {
  set_time_limit(120s)
  tab = resume(match_of(1, none, [(Animal.ember, "Back west")]))
  calm(tab)
  tab.press("?")
  expect status(tab) == "Silver's turn. Working out a hint…"
  overtaker = each("take back", "undo", "look back", "new match")
  match overtaker {
    "take back" => tab.press("backspace")
    "undo" => for key in ["f", "1", "1"] { tab.press(key) }
    "look back" => {
      tab.click(css(".story button"))
      tab.press("escape")
    }
    else => begin_match(tab, "friend", 1)
  }

  wait(1s)
  expect previewed(tab).is_empty() and status(tab).ends_with("Pick a ringed animal.")
  expect has_counts(tab, Int(overtaker == "take back"), 0)
}

test "a hint counts once across reloads and tabs, and doesn't interrupt another tab" {
  set_time_limit(120s)
  tabs = [resume(match_of(39, none, [(Animal.conker, "Back west, south-east")])), open_game()]
  for tab in tabs { calm(tab) }

  tabs[1].click(css(".story button"))
  shown = hint(tabs[0])
  expect shown == ["Pearl the hare", "Back north-east, east"] and status(tabs[1]) == "Undo 1 of 1"
  tabs[1].press("escape")
  tabs[0].reload()
  settle()
  expect tabs.all(tab => hint(tab) == shown) and has_counts(tabs[0], 0, 1)

  // Two tabs that ask at once both get it.
  tabs[1].press("backspace")
  settle()
  for tab in tabs { tab.press("?") }

  settle()
  expect tabs.all(tab => previewed(tab) == ["Conker the stoat", "Back west, south-east"])
  expect has_counts(tabs[0], 1, 2)
}

test "a tab that missed a save lowers no count, by a hint or a take-back" {
  set_time_limit(120s)
  played = match_of(1, none, [(Animal.ember, "Back west")])
  tab = resume(played)
  calm(tab)
  newer = Match { ..played, assists: Assists { take_backs: 2, hints: 3 } }
  save_elsewhere(tab, newer, is_heard: false)
  tab.press(each("?", "backspace"))
  settle()
  expect saved_match(tab) == newer.saved_text() and has_story_of(tab, played)
}

test "one tap on a hint's marker makes its undo" {
  set_time_limit(120s)
  tab = resume(Example.tracker_cuts_off.played().without_last(2), :phone)
  calm(tab)
  tab.tap("Hint")
  settle()
  expect tab.texts(css(".previewed .route")) == ["Back north-east, 2 strides"]
  take_in()
  tap_at(tab, 0.0, -1.0)
  expect story(tab)[0] == "Hazel bounded 2 strides."
}
