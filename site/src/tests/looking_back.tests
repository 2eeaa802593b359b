// What the story says of each undo, and looking back at one.
import test_tabs { BrowserTab, css, wait }
import ./helpers/examples { Example }
import ./helpers/snow { Ink, board, ink_at, picture, pixel_of }
import ./helpers/visitor {
  calm, has_counts, has_story_of, open_game, resume, row_for, saved_match, settle, standing, status,
  story, take_in,
}

with test_tabs

test "on snowfield 45, each line says whom its undo delayed or cut off" {
  set_time_limit(120s)
  tab = resume(Example.tracker_cuts_off.played())
  expect tab.texts(css(".story li")) == [
    "Birch bounded 2 strides. Cuts off Ember. Cuts off Hazel.",
    "Conker wove 3 strides.",
    "Birch bounded 2 strides. Delays Ember by 4.",
    "Conker wove 3 strides.",
    "And then it was dawn.",
  ]
}

// Whether this point of the board is half covered, in just this color.
fn is_faint(tab: BrowserTab, column: F64, row: F64, ink: Ink) -> Bool {
  (x, y) = pixel_of(tab, column, row)
  ink_at(tab, column, row) == ink and 100 < tab.color_at(board(), x, y).a < 150
}

test "the latest undo is a faint outline in its side's color, even after a reload" {
  set_time_limit(120s)
  tab = resume(Example.tracker_cuts_off.played())

  // Birch went from (-1, 0) to (1, -2), and Conker before that from (0, 2) to (-1, 3) and on.
  for (column, row) in [(-0.5, -0.5), (0.5, -1.5)] {
    expect is_faint(tab, column + 0.146, row, :silver) and ink_at(tab, column, row) == :bare
  }

  expect ink_at(tab, -0.354, 2.5) == :bare

  // Back at Russet's second turn, the latest is Birch's first, which came west into (-1, 0).
  tab.click("Take back")
  settle()
  expect is_faint(tab, -0.575, 0.15, :silver)
  expect not is_faint(tab, -0.354, -0.5, :silver)
}

// The lines are counted from the top.
fn line(number: Int) -> Text { css(".story li:nth-child({number}) button") }

fn route(tab: BrowserTab) -> Text { tab.texts(css(".looking-back .route")).join("") }

test "a line shows the scene before its undo, and looking changes nothing" {
  set_time_limit(120s)
  tab = resume(Example.tracker_cuts_off.played())
  tab.set_reduced_motion(true)
  settle()
  (now, saved) = (picture(tab), saved_match(tab))
  tab.click(line(3))
  settle()
  expect status(tab) == "Undo 2 of 4" and route(tab) == "Back north-east, west"
  expect standing(tab, :ember) == "3 to go" and not tab.is_visible("Play from here")

  // The prints that Birch erased later are back, and the undo that's looked at is outlined.
  expect ink_at(tab, -0.5, -0.5) != :bare and ink_at(tab, -0.354, -0.5) != :silver
  expect ink_at(tab, -0.575, 0.15) == :silver

  tab.press("escape")
  tab.hover(css("h1"))
  settle()
  expect standing(tab, :ember) == "cut off" and standing(tab, :hazel) == "cut off"
  expect status(tab) == "Your turn. Pick a ringed animal."
  expect picture(tab) == now and saved_match(tab) == saved
}

test "the arrows step through the undos, and stop at the ends" {
  set_time_limit(120s)
  tab = resume(Example.tracker_cuts_off.played())
  tab.press("left")
  expect status(tab) == "Your turn. Pick a ringed animal."
  tab.press_in(line(3), "enter")
  steps = [("left", 1), ("left", 1), ("right", 2), ("right", 3), ("right", 4), ("right", 4)]
  routes = [
    "Back north-east, east, south-west",
    "Back north-east, west",
    "Back south-west, west, north-west",
    "Back north-east, 2 strides",
  ]
  for (key, number) in steps {
    tab.press(key)
    expect status(tab) == "Undo {number} of 4" and route(tab) == routes[number - 1]
    expect tab.is_visible("Play from here") == (number % 2 == 1)
    expect tab.attribute(line(5 - number), "aria-current") == "true"
  }

  tab.click("The undo before")
  expect status(tab) == "Undo 3 of 4"
  tab.click("The undo after")
  expect status(tab) == "Undo 4 of 4"
  tab.click("Back to now")
  expect status(tab) == "Your turn. Pick a ringed animal."
}

test "while looking back, an animal shows the way that it had, but can't be moved" {
  set_time_limit(120s)
  tab = resume(Example.tracker_cuts_off.played())
  tab.click(line(2))
  tab.click("Hazel the hare")
  settle()

  // Hazel is cut off now, but then its way home began with a bound to (0, -1).
  expect ink_at(tab, 0.0, -1.0) == :russet and tab.count(css(".ready, .offers")) == 0
  for key in ["s", "1", "1"] { tab.press(key) }

  expect status(tab) == "Undo 3 of 4" and has_story_of(tab, Example.tracker_cuts_off.played())
}

test "playing from a person's undo is one take-back, however many undos it drops" {
  set_time_limit(120s)
  (number, left) = each((2, 2), (4, 0))
  tab = resume(Example.tracker_cuts_off.played())
  tab.click(line(number))
  take_in()
  tab.click("Play from here")
  expect story(tab).size == left and status(tab) == "Your turn. Pick a ringed animal."
  expect has_counts(tab, 1, 0)
}

test "looking back ends when the computer answers, in each tab" {
  set_time_limit(120s)
  tabs = [open_game(), open_game()]
  for tab in tabs { calm(tab) }

  tabs[0].click("Ember the fox")
  tabs[0].click(row_for("Back west, 3 strides"))
  wait(100ms)
  for tab in tabs { tab.click(line(1)) }

  expect tabs.all(tab => status(tab) == "Undo 1 of 1")
  wait(3s)
  expect tabs.all(tab => status(tab) == "Your turn. Pick a ringed animal." and story(tab).size == 2)
}

test "the ending is out of the way while looking back, and a friend's undo can be played from" {
  set_time_limit(120s)
  tab = resume(Example.russet_wins.played())
  second_line = css(".story li:nth-child(2) button")
  tab.click(second_line)
  expect status(tab) == "Undo 16 of 17" and tab.count(css(".ending")) == 0
  expect tab.texts(css(".score")) == ["2 of 3 home", "1 of 3 home"]
  tab.press("escape")
  expect tab.is_visible("Russet wins")

  tab.click(second_line)
  take_in()
  tab.click("Play from here")
  expect status(tab) == "Silver's turn. Pick a ringed animal." and story(tab).size == 15
  expect not tab.is_visible("See what really happened")
}

fn shows_line(tab: BrowserTab, number: Int) -> Bool {
  tab.bounding_box(css(".story li:nth-child({number})")).overlaps(tab.bounding_box(css("#details")))
}

test "a long story scrolls to the undo that's looked at, and back to its top afterward" {
  set_time_limit(120s)
  tab = resume(Example.russet_wins.played())
  tab.resize(1366, 650)
  tab.click(css(".story li:first-child button"))
  for _ in 0..16 { tab.press("left") }

  expect status(tab) == "Undo 1 of 17" and shows_line(tab, 17) and not shows_line(tab, 1)
  tab.press("escape")
  expect shows_line(tab, 1)
}
