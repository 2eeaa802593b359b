// Playing the players' story or the true one forward, once a match is over.
import test_tabs { BrowserTab, css, wait }
import ./helpers/examples { Example }
import ./helpers/snow { Ink, ink_at }
import ./helpers/visitor {
  begin_match, calm, open_game, play_out, resume, settle, status, story, take_in, undo,
}

with test_tabs

// The middles of three prints that Russet's win erases.
fn erased_prints(tab: BrowserTab) -> List<Ink> {
  [ink_at(tab, 0.5, -2.0), ink_at(tab, -2.5, 4.0), ink_at(tab, 0.5, -4.0)]
}

test "the players' story replays to the opening scene" {
  set_time_limit(120s)
  tab = resume(Example.russet_wins.played())
  expect erased_prints(tab) == [:bare, :bare, :bare]
  tab.set_frame_rate(1)
  tab.set_reduced_motion(true)
  take_in()
  tab.click("Play it forward")
  expect status(tab) == "0 of 17 moves played."
  expect story(tab)[0] == "Conker left the den and wove 1 stride."
  wait(8s)
  expect status(tab) == "Dawn: the opening scene, print for print."
  expect erased_prints(tab) == [:print, :print, :print]
  expect tab.texts(css(".caught b")) == ["Bracken", "Clove", "Mist", "Birch"]
}

test "a replay can be scrubbed, paused and left" {
  set_time_limit(120s)
  tab = resume(Example.russet_wins.played())
  take_in()
  tab.click("Play it forward")
  tab.type("Moves played", "3")
  wait(1s)
  expect status(tab) == "3 of 17 moves played." and tab.count(css(".untold")) == 14
  expect tab.texts(css(".caught b")) == ["Clove", "Mist", "Birch"]

  tab.click("Play")
  wait(1s)
  tab.click("Pause")
  wait(1500ms)
  expect status(tab) == "4 of 17 moves played."
  tab.click("Done")
  expect tab.is_visible("Russet wins")

  take_in()
  tab.click("Fresh snow")
  settle()
  expect story(tab).is_empty() and not tab.is_visible("Snowfield 1")
}

test "at dawn, “Play” starts a replay again, and “Done” returns to the result" {
  set_time_limit(120s)
  tab = open_game()
  calm(tab)
  play_out(tab, Example.silver_truer.played())
  take_in()
  for button in ["Play it forward", "Play"] {
    tab.click(button)
    expect status(tab) == "0 of 10 moves played."
    wait(5s)
    expect status(tab) == "Dawn: the opening scene, print for print."
  }

  tab.click("Done")
  expect status(tab) == "The trails ran out. Silver wins, with the truer story."
}

test "the true story runs from the dens to the same scene, and a new match ends it" {
  set_time_limit(120s)
  tab = resume(Example.russet_wins.played())
  take_in()
  tab.click("See what really happened")
  wait(50ms)
  expect tab.count(css(".home")) == 10
  tab.type("Moves played", "{story(tab).size}")
  expect status(tab) == "Dawn: the opening scene, print for print."

  tab.click("Play")
  begin_match(tab, "cub", 2)
  wait(1s)
  expect status(tab) == "Your turn. Pick a ringed animal." and not tab.is_visible("Done")
}

test "as the true story leaves the dens, each score is the side's animals that are home" {
  set_time_limit(120s)
  tab = resume(Example.russet_wins.played())
  take_in()
  tab.click("See what really happened")
  wait(50ms)
  for played in 0..=14 {
    tab.type("Moves played", "{played}")
    homes = [tab.count(css(".russet .home")), tab.count(css(".silver .home"))]
    readings = ["0 of 3", "1 of 3", "2 of 3", "3 of 3", "4", "5"]
    expect tab.texts(css(".score")) == homes.map(count => "{readings[count]} home")
  }

  expect tab.count(css(".home")) == 0
}

test "a take-back closes any replay, and holds back the true story until the match ends again" {
  set_time_limit(120s)
  tab = resume(Example.russet_wins.played())
  calm(tab)
  expect not tab.has_text(css(".ending"), "With")
  take_in()
  if each(none, "Play it forward", "See what really happened") is some(replay) {
    tab.click(replay)
    wait(50ms)
    expect tab.is_visible("Done")
    tab.press("backspace")
  } else {
    tab.click(css(".ending button", text: "Take back"))
  }

  wait(1s)
  expect status(tab) == "Russet's turn. Pick a ringed animal." and story(tab).size == 16
  expect not tab.is_visible("Done") and not tab.is_visible("See what really happened")

  undo(tab, "Conker the stoat", "Back east")
  expect tab.is_visible("With 1 take-back.") and tab.is_visible("See what really happened")
}
