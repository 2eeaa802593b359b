// Presses on the snow as a match ends. On snowfield 22, the Elder wins with an undo of Pearl's.
import test_tabs { BrowserTab, becomes_true, css, wait }
import ../helpers/examples { Example }
import ../helpers/matches { Match, match_of }
import ../helpers/pressing { lift, middle_of, press_at, put_down }
import ../helpers/visitor {
  Device, await_the_ending, calm, has_story_of, marked, open_game, save_elsewhere, settle, standing,
  status, story, take_in,
}

with test_tabs

// The ending will have "Fresh snow" here on a desktop, and "Rematch" on a phone.
table embers_place(device: Device) -> (F64, F64) {
  :desktop => (535.0, 535.0)
  :phone   => (235.0, 292.0)
}

fn reach_the_last_undo(tab: BrowserTab, finished: Match) {
  save_elsewhere(tab, finished.without_last())
  expect becomes_true(5s, () => status(tab) == "Pearl walks back…")
}

fn shows_the_loss(tab: BrowserTab, finished: Match) -> Bool {
  story(tab).size == 12
    and has_story_of(tab, finished)
    and tab.texts(css(".ending h2, .true-undos"))
      == ["Silver wins", "True undos: Russet 3, Silver 4."]
}

test "a press on Ember as the ending appears keeps the match" {
  set_time_limit(240s)
  device = each(Device.all)
  (tab, finished) = (open_game(device), Example.elder_wins.played())
  for (delay, is_still) in [(0ms, false), (100ms, true), (300ms, true)] {
    tab.set_reduced_motion(is_still)
    reach_the_last_undo(tab, finished)
    await_the_ending(tab)
    wait(delay)
    press_at(tab, device, embers_place(device))
    settle()
    expect shows_the_loss(tab, finished)
  }

  tab.reload()
  settle()
  expect shows_the_loss(tab, finished)
}

test "a press that's held from then on keeps it too, and a later one works" {
  set_time_limit(240s)
  (tab, finished) = (open_game(), Example.elder_wins.played())
  reach_the_last_undo(tab, finished)
  await_the_ending(tab)
  wait(100ms)
  put_down(tab, :desktop, embers_place(:desktop))
  wait(2s)
  lift(tab, :desktop)
  settle()
  expect shows_the_loss(tab, finished)

  tab.click("Rematch")
  settle()
  expect tab.is_visible("Snowfield 22") and has_story_of(tab, match_of(22, :elder, []))
}

fn shows_the_story(tab: BrowserTab) -> Bool {
  tab.count(css(`.roster [aria-pressed="true"]`)) == 0
    and tab.is_visible("The story so far")
    and story(tab).size == 12
    and marked(tab) == [1, 2, 3, 4, 7, 8, 10]
}

test "an animal that's picked during the last undo is let go when the match ends" {
  set_time_limit(240s)
  device = each(Device.all)
  tab = open_game(device)
  calm(tab)
  reach_the_last_undo(tab, Example.elder_wins.played())
  press_at(tab, device, embers_place(device))
  expect tab.texts(css(".offers h2")) == ["Ember the fox"]
  await_the_ending(tab)
  expect shows_the_story(tab)

  take_in()
  tab.click("Play it forward")
  tab.click("Done")
  expect shows_the_story(tab)

  tab.click(css("#line-3"))
  tab.click("Ember the fox")
  expect status(tab) == "Undo 9 of 12" and standing(tab, :ember) == "3 to go"
  expect tab.attribute("Ember the fox", "aria-pressed") == "true"
}

test "a finished match shows its story, whatever is pressed during its last undo" {
  set_time_limit(240s)
  (tab, finished) = (open_game(), Example.elder_wins.played())
  calm(tab)
  for round in 0..6 {
    reach_the_last_undo(tab, finished)
    match round {
      0 => tab.click("Clove the hare")
      1 => tab.click("Pearl the hare")
      2 => for key in ["f", "1", "1", "?"] { tab.press(key) }
      3 => for target in [css("#line-3"), "Ember the fox", "Back to now"] { tab.click(target) }
      4 => for target in [css("#line-3"), "Back to now", "Rime the stoat"] { tab.click(target) }
      else => {
        put_down(tab, :desktop, middle_of(tab.bounding_box("Conker the stoat")))
        await_the_ending(tab)
        lift(tab, :desktop)
      }
    }

    await_the_ending(tab)
    expect shows_the_story(tab)
  }
}
