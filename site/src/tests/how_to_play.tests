// The dialog that gives the rules.
import random
import test_tabs { css }
import ../night/snowfield
import ../rules/animals { Animal }
import ../rules/duel { Duel }
import ../search/forecast { forecasts }
import ../views/words
import ./helpers/visitor { open_game }

with test_tabs

test "the rules open over the match, and keep its keys from it" {
  set_time_limit(120s)
  tab = open_game()
  tab.click("How to play")
  expect tab.is_visible("Reading the snow")
  tab.press("f")
  tab.click("Back to the snow")
  expect not tab.is_visible("Reading the snow") and tab.count(css(".offers")) == 0
}

test "the rules explain second thoughts, and list their keys" {
  set_time_limit(120s)
  tab = open_game()
  tab.click("How to play")
  rules = tab.texts(css(".help p")).join(" ")
  for name in ["Take back", "Hint", "Play from here", "Back to now"] {
    expect rules.contains("“{name}”")
  }

  expect rules.contains("faint outline") and rules.contains("arrowhead")
  for command in ["Take back", "Hint", "The undo before", "The undo after"] {
    expect tab.texts(css(".help dl")).join(" ").contains(command)
  }
}

test "the rules explain true undos, and how they settle a level match" {
  set_time_limit(120s)
  tab = open_game()
  tab.click("How to play")
  rules = tab.texts(css(".help p")).join(" ")
  expect tab.is_visible("True undos") and rules.contains("“Really happened.”")
  expect rules.contains("If they have as many, the one with more true undos wins")
}

test "the rules have every phrase that's said of an animal's way home" {
  set_time_limit(120s)
  var played = Duel(snowfield.opening(1)), rng = random.new(1), phrases = Set<Text>()
  while rng.choice(played.choices()) is some(move) {
    for animal in Animal.all { phrases.add(words.standing(played.scene, animal)) }
    for offer in forecasts(played.scene, played.choices()) { phrases.add(words.outlook(offer)) }
    expect played.undo(move)
  }

  expect phrases.has("cut off") and phrases.has("dead end")
  tab = open_game()
  tab.click("How to play")
  rules = tab.texts(css(".help p")).join(" ").lower_ascii()
  for phrase in phrases {
    // One count stands for them all.
    expect rules.contains(if phrase[0].is_digit() { phrase[1..] } else { phrase })
  }
}
