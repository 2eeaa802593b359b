// Whole matches, and the replays that follow them.
import test_tabs { BoundingBox, BrowserTab, css, wait }
import ./night/snowfield
import ./rules/reckoning { Outcome, reckon }
import ./state/contest { Assists }
import ./views/words
import ./tests/helpers/examples { Example }
import ./tests/helpers/matches { Match, random_match }
import ./tests/helpers/snow { Ink, ink_at }
import ./tests/helpers/visitor {
  begin_match, calm, open_game, play_out, resume, row_for, settle, status, story, take_in, undo,
}

with test_tabs

test "a match is played to a win, and only then can its history be seen" {
  set_time_limit(120s)
  tab = open_game()
  tab.set_reduced_motion(true)
  tab.set_frame_rate(1)
  begin_match(tab, "friend", 1)
  for move in reverse Example.russet_wins.played().duel.undone {
    expect not tab.is_visible("See what really happened")
    tab.click(words.full_name(move.animal))
    tab.click(row_for(words.route(move)))
    wait(450ms)
  }

  expect status(tab) == "Russet wins, with three animals home."
  expect tab.texts(css(".score")) == ["3 of 3 home", "1 of 3 home"]
  expect tab.texts(css(".home b")) == ["Conker", "Hazel", "Bracken", "Rime"]
  expect tab.is_visible("Russet wins") and tab.has_text(css(".ending"), "a night of 17 moves")
  expect tab.is_visible("See what really happened") and tab.count(css(".ready")) == 0

  take_in()
  tab.click("Rematch")
  settle()
  expect tab.texts(css(".score")) == ["0 of 3 home", "0 of 3 home"]
  expect tab.is_visible("Snowfield 1")
}

// The middles of three prints that Russet's win erases.
fn erased_prints(tab: BrowserTab) -> List<Ink> {
  [ink_at(tab, 0.5, -2.0), ink_at(tab, -2.5, 4.0), ink_at(tab, 0.5, -4.0)]
}

test "the players' story replays to the opening scene" {
  set_time_limit(120s)
  tab = resume(Example.russet_wins.played())
  expect erased_prints(tab) == [:bare, :bare, :bare]
  tab.set_frame_rate(1)
  tab.set_reduced_motion(true)
  take_in()
  tab.click("Play it forward")
  expect status(tab) == "0 of 17 moves played."
  expect story(tab)[0] == "Conker left the den and wove 1 stride."
  wait(8s)
  expect status(tab) == "Dawn: the opening scene, print for print."
  expect erased_prints(tab) == [:print, :print, :print]
  expect tab.texts(css(".caught b")) == ["Bracken", "Clove", "Mist", "Birch"]
}

test "a replay can be scrubbed, paused and left" {
  set_time_limit(120s)
  tab = resume(Example.russet_wins.played())
  take_in()
  tab.click("Play it forward")
  tab.type("Moves played", "3")
  wait(1s)
  expect status(tab) == "3 of 17 moves played." and tab.count(css(".untold")) == 14
  expect tab.texts(css(".caught b")) == ["Clove", "Mist", "Birch"]

  tab.click("Play")
  wait(1s)
  tab.click("Pause")
  wait(1500ms)
  expect status(tab) == "4 of 17 moves played."
  tab.click("Done")
  expect tab.is_visible("Russet wins")

  take_in()
  tab.click("Fresh snow")
  settle()
  expect story(tab).is_empty() and not tab.is_visible("Snowfield 1")
}

test "the true story runs from the dens to the same scene, and a new match ends it" {
  set_time_limit(120s)
  tab = resume(Example.russet_wins.played())
  take_in()
  tab.click("See what really happened")
  wait(50ms)
  expect tab.count(css(".home")) == 10
  tab.type("Moves played", "{story(tab).size}")
  expect status(tab) == "Dawn: the opening scene, print for print."

  tab.click("Play")
  begin_match(tab, "cub", 2)
  wait(1s)
  expect status(tab) == "Your turn. Pick a ringed animal." and not tab.is_visible("Done")
}

test "the page says when a side has to wait" {
  set_time_limit(120s)
  tab = resume(random_match(none, it => {
    it.finish() is none and it.turn == :russet and it.undone.first()?.animal.side == :russet
  }))

  expect status(tab) == "Silver has no undo. Russet's turn."
}

test "the page says how a match ends when the trails run out" {
  set_time_limit(120s)
  (outcome, heading, verdict) = each(
    (Outcome.drawn, "A draw", "The trails ran out, and it's a draw."),
    (Outcome.ahead(:silver), "Silver wins", "The trails ran out. Silver wins, with more home."),
  )
  night = snowfield.true_story(1)
  tab = resume(random_match(none, it => reckon(it, night)?.outcome == outcome))
  expect status(tab) == verdict and tab.is_visible(heading)
}

// Whether the ending is all on the field, and all that it holds is inside it.
fn ending_fits(tab: BrowserTab) -> Bool {
  card = tab.bounding_box(css(".ending"))
  is_inside(card, tab.bounding_box(css(".field")))
    and tab.bounding_boxes(css(".ending *")).all(part => is_inside(part, card))
}

fn is_inside(inner: BoundingBox, outer: BoundingBox) -> Bool {
  outer.x <= inner.x
    and inner.x + inner.width <= outer.x + outer.width
    and outer.y <= inner.y
    and inner.y + inner.height <= outer.y + outer.height
}

test "the ending fits where the panel leaves the field narrow" {
  set_time_limit(120s)
  tab = resume(Example.russet_wins.played())
  tab.resize(720, 600)
  expect ending_fits(tab)
}

test "the ending fits the field in windows of every shape" {
  set_time_limit(120s)
  assists = each(Assists {}, Assists { take_backs: 100, hints: 100 })
  tab = resume(Match { ..Example.russet_wins.played(), assists })
  for width in [320, 390, 640, 701, 760, 800, 850, 900, 1024, 1400] {
    for height in [360, 480, 520, 600, 700, 900] {
      tab.resize(width, height)
      expect ending_fits(tab)
    }
  }
}

test "the ending fits a phone, either way up" {
  set_time_limit(120s)
  assists = Assists { take_backs: 100, hints: 100 }
  tab = resume(Match { ..Example.russet_wins.played(), assists }, :phone)
  calm(tab)
  for width in [320, 330, 360, 390, 490, 521, 568, 701, 740, 844] {
    tab.resize(width, if width > 560 { 360 } else { 700 })
    expect ending_fits(tab)
  }
}

test "as the true story leaves the dens, each score is the side's animals that are home" {
  set_time_limit(120s)
  tab = resume(Example.russet_wins.played())
  take_in()
  tab.click("See what really happened")
  wait(50ms)
  for played in 0..=14 {
    tab.type("Moves played", "{played}")
    homes = [tab.count(css(".russet .home")), tab.count(css(".silver .home"))]
    readings = ["0 of 3", "1 of 3", "2 of 3", "3 of 3", "4", "5"]
    expect tab.texts(css(".score")) == homes.map(count => "{readings[count]} home")
  }

  expect tab.count(css(".home")) == 0
}

test "a take-back closes any replay, and holds back the true story until the match ends again" {
  set_time_limit(120s)
  tab = resume(Example.russet_wins.played())
  calm(tab)
  expect not tab.has_text(css(".ending"), "With")
  take_in()
  if each(none, "Play it forward", "See what really happened") is some(replay) {
    tab.click(replay)
    wait(50ms)
    expect tab.is_visible("Done")
    tab.press("backspace")
  } else {
    tab.click(css(".ending button", text: "Take back"))
  }

  wait(1s)
  expect status(tab) == "Russet's turn. Pick a ringed animal." and story(tab).size == 16
  expect not tab.is_visible("Done") and not tab.is_visible("See what really happened")

  undo(tab, "Conker the stoat", "Back east")
  expect tab.is_visible("With 1 take-back.") and tab.is_visible("See what really happened")
}

test "the ending is out of the way while looking back, and a friend's undo can be played from" {
  set_time_limit(120s)
  tab = resume(Example.russet_wins.played())
  second_line = css(".story li:nth-child(2) button")
  tab.click(second_line)
  expect status(tab) == "Undo 16 of 17" and tab.count(css(".ending")) == 0
  expect tab.texts(css(".score")) == ["2 of 3 home", "1 of 3 home"]
  tab.press("escape")
  expect tab.is_visible("Russet wins")

  tab.click(second_line)
  take_in()
  tab.click("Play from here")
  expect status(tab) == "Silver's turn. Pick a ringed animal." and story(tab).size == 15
  expect not tab.is_visible("See what really happened")
}

fn shows_line(tab: BrowserTab, number: Int) -> Bool {
  tab.bounding_box(css(".story li:nth-child({number})")).overlaps(tab.bounding_box(css("#details")))
}

test "a long story scrolls to the undo that's looked at, and back to its top afterward" {
  set_time_limit(120s)
  tab = resume(Example.russet_wins.played())
  tab.resize(1366, 650)
  tab.click(css(".story li:first-child button"))
  for _ in 0..16 { tab.press("left") }

  expect status(tab) == "Undo 1 of 17" and shows_line(tab, 17) and not shows_line(tab, 1)
  tab.press("escape")
  expect shows_line(tab, 1)
}

test "the panel says why a picked animal has no undo, or else how it goes" {
  set_time_limit(120s)
  tab = open_game()
  calm(tab)
  play_out(tab, Example.silver_truer.played().without_last())
  for (animal, situation, undos) in [
    ("Hazel the hare", "Safe in the den.", 0),
    (
      "Ember the fox",
      "Trots one to three strides, in a straight line. No such way leads here now.",
      0,
    ),
    ("Conker the stoat", "Weaves one to three strides, turning at every spot.", 4),
  ] {
    tab.click(animal)
    expect tab.texts(css(".offers p")) == [situation] and tab.count(css(".route")) == undos
  }
}

test "at dawn, “Play” starts a replay again, and “Done” returns to the result" {
  set_time_limit(120s)
  tab = open_game()
  calm(tab)
  play_out(tab, Example.silver_truer.played())
  take_in()
  for button in ["Play it forward", "Play"] {
    tab.click(button)
    expect status(tab) == "0 of 10 moves played."
    wait(5s)
    expect status(tab) == "Dawn: the opening scene, print for print."
  }

  tab.click("Done")
  expect status(tab) == "The trails ran out. Silver wins, with the truer story."
}
