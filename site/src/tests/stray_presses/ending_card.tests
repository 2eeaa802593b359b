// The ending's buttons ignore a press that may have been meant for whatever was there before.
import test_tabs { BrowserTab, css, wait }
import ../helpers/examples { Example }
import ../helpers/pressing { expect_ignored, lift, middle_of, press_at, put_down, snapshot }
import ../helpers/visitor {
  Device, await_the_ending, calm, resume, save_elsewhere, settle, take_in,
}

with test_tabs

type Arrival = last_undo | another_tab | reload | after_a_replay | after_looking | after_a_dialog

fn open_at_the_ending(device: Device) -> BrowserTab {
  tab = resume(Example.cub_wins.played(), device)
  calm(tab)
  await_the_ending(tab)
  take_in()
  tab
}

fn buttons(tab: BrowserTab) -> List<(F64, F64)> {
  tab.bounding_boxes(css(".ending button")).map(middle_of)
}

// Takes the ending out of sight, and returns just as it has come back.
fn bring_back(tab: BrowserTab, arrival: Arrival) {
  finished = Example.cub_wins.played()
  match arrival {
    :last_undo => {
      save_elsewhere(tab, finished.without_last())
      settle()
    }
    :another_tab => {
      save_elsewhere(tab, finished.without_last())
      settle()
      save_elsewhere(tab, finished)
    }
    :reload => tab.reload()
    :after_a_replay => {
      tab.press_in("Play it forward", "enter")
      tab.click("Done")
    }
    :after_looking => {
      tab.press_in(css("#line-0"), "enter")
      tab.press("escape")
    }
    :after_a_dialog => {
      tab.press_in("How to play", "enter")
      tab.press("escape")
      tab.hover(css("h1"))
    }
  }

  await_the_ending(tab)
}

test "however the ending appears, its buttons ignore a press that begins in the next 0.8 seconds" {
  set_time_limit(240s)
  device = each(Device.all)
  tab = open_at_the_ending(device)
  for arrival in Arrival.all {
    bring_back(tab, arrival)
    expect_ignored(tab, device, buttons(tab))
  }
}

test "a stray press on the card's words leaves the focus where it was" {
  set_time_limit(120s)
  tab = open_at_the_ending(:desktop)
  bring_back(tab, :another_tab)
  expect tab.is_focused("Play it forward")
  expect_ignored(tab, :desktop, [middle_of(tab.bounding_box(css(".ending h2")))])
}

test "they ignore a press that began before it appeared" {
  set_time_limit(240s)
  device = each(Device.all)
  tab = open_at_the_ending(device)
  for place in buttons(tab) {
    save_elsewhere(tab, Example.cub_wins.played().without_last())
    settle()
    put_down(tab, device, place)
    await_the_ending(tab)
    wait(1s)
    untouched = snapshot(tab)
    lift(tab, device)
    settle()
    expect snapshot(tab) == untouched
  }
}

test "each of them takes a press that begins any later, and a key at once" {
  set_time_limit(240s)
  tab = open_at_the_ending(:desktop)
  for place in buttons(tab) {
    bring_back(tab, :another_tab)
    take_in()
    press_at(tab, :desktop, place)
    expect tab.count(css(".ending")) == 0
  }

  bring_back(tab, :another_tab)
  tab.press_in("Rematch", "enter")
  expect tab.count(css(".ending")) == 0
}
