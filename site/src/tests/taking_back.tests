// "Take back", at every moment of a match.
import test_tabs { becomes_true, css, wait }
import ../rules/animals { Animal }
import ../state/contest { Assists }
import ./helpers/matches { Match, match_of }
import ./helpers/old_saves
import ./helpers/snow { picture }
import ./helpers/visitor {
  begin_match, calm, has_story_of, open_game, resume, row_for, saved_match, settle, standing,
  status, story, undo,
}

with test_tabs

test "on snowfield 10, one take-back drops Silver's five in a row, during them or after" {
  set_time_limit(120s)
  made = each(5, 7, 10)
  earlier = match_of(10, :tracker, [
    (Animal.conker, "Back north-west, north-east, west"),
    (Animal.conker, "Back north-east, west, north-east"),
  ])
  tab = resume(earlier)
  calm(tab)
  tab.click("Clove the hare")
  tab.click(row_for("Back north-west, north-east"))
  expect becomes_true(10s, () => story(tab).size == made)
  if made == 10 { wait(2s) }

  expect story(tab).size == made
  tab.click(css("#take-back"))
  wait(3s)
  expect story(tab).size == 4 and has_story_of(tab, earlier)
  expect standing(tab, :conker) == "home" and standing(tab, :mist) == "4 to go"
  expect status(tab) == "Your turn. Pick a ringed animal."
}

test "on snowfield 125, Backspace drops one friend's undo at a time, and puts back a pounce's mark" {
  set_time_limit(120s)
  tab = open_game()
  tab.set_reduced_motion(true)
  begin_match(tab, "friend", 125)
  expect tab.is_disabled("Take back")
  undo(tab, "Conker the stoat", "Back north-east, north-west, north-east")
  undo(tab, "Pearl the hare", "Back north-west, north-east")
  before_the_leap = picture(tab)
  undo(tab, "Ember the fox", "Leap west-north-west")
  expect standing(tab, :birch) != "caught" and picture(tab) != before_the_leap

  tab.press("backspace")
  settle()
  expect story(tab).size == 2 and picture(tab) == before_the_leap
  expect standing(tab, :birch) == "caught" and standing(tab, :hazel) == "cut off"
  expect status(tab) == "Russet's turn. Pick a ringed animal."

  tab.press("backspace")
  expect standing(tab, :hazel) == "5 to go"
    and status(tab) == "Silver's turn. Pick a ringed animal."

  tab.press("backspace")
  expect has_story_of(tab, match_of(125, none, [])) and tab.is_disabled("Take back")
  (screen, saved) = (tab.screen(), saved_match(tab))
  tab.press("backspace")
  expect tab.screen() == screen and saved_match(tab) == saved
}

test "on snowfield 39, the Cub doesn't answer an undo that's taken back, until it's made again" {
  set_time_limit(120s)
  (pause, doing) = each((100ms, "Conker walks back…"), (600ms, "Silver is reading the tracks…"))
  tab = open_game()
  calm(tab)
  begin_match(tab, "cub", 39)
  tab.click("Conker the stoat")
  tab.click(row_for("Back west, south-east"))
  wait(pause)
  expect status(tab) == doing
  tab.click("Take back")
  expect status(tab) == "Your turn. Pick a ringed animal."
  wait(3s)
  expect has_story_of(tab, match_of(39, :cub, []))

  undo(tab, "Conker the stoat", "Back west, south-east")
  expect has_story_of(tab, match_of(39, none, [
    (Animal.conker, "Back west, south-east"),
    (Animal.rime, "Back east, north-east, south-east"),
  ]))
}

test "on snowfield 272, a take-back in an older program's match reaches both tabs" {
  set_time_limit(120s)
  tab = open_game(saved: old_saves.cubs_dead_end)
  tabs = [tab, open_game()]
  for it in tabs { calm(it) }

  expect tabs.all(it => standing(it, :pearl) == "cut off")
  tab.click("Take back")
  settle()
  opening = match_of(272, :cub, [])
  expect tabs.all(it => has_story_of(it, opening) and it.is_disabled("Take back"))
  expect saved_match(tab) == Match { ..opening, assists: Assists { take_backs: 1 } }.saved_text()

  undo(tabs[1], "Conker the stoat", "Back south-west")
  answered = match_of(272, none, [
    (Animal.conker, "Back south-west"),
    (Animal.pearl, "Back south-east, north-east"),
  ])
  expect tabs.all(it => has_story_of(it, answered))
}

test "a take-back in one tab stops the answer that another is working out" {
  set_time_limit(120s)
  tabs = [open_game(), open_game()]
  for it in tabs { calm(it) }

  tabs[0].click("Ember the fox")
  tabs[0].click(row_for("Back west, 3 strides"))
  wait(450ms)
  expect tabs.all(it => status(it) == "Silver is reading the tracks…")
  tabs[each(0, 1)].click("Take back")
  wait(3s)
  expect tabs.all(it => has_story_of(it, match_of(1, :tracker, [])))
}

test "Backspace in a dialog takes nothing back" {
  set_time_limit(120s)
  tab = resume(match_of(1, none, [(Animal.ember, "Back west")]))
  tab.click("New match")
  tab.press_in(css("#field"), "backspace")
  tab.click("Cancel")
  expect story(tab).size == 1
}
