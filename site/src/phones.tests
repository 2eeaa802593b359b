// Second thoughts on a small screen.
import test_tabs { BrowserTab, css, wait }
import ./tests/helpers/examples { Example }
import ./tests/helpers/matches { Match, random_match }
import ./tests/helpers/snow { board, pixel_of, tap_at }
import ./tests/helpers/visitor { Device, calm, open_game, resume, settle, status, story, take_in }

with test_tabs

// Its story is too long for a phone's screen.
fn long_match() -> Match {
  random_match(none, it => it.undone.size == 14 and it.finish() is none)
}

fn is_in_view(tab: BrowserTab, selector: Str, width: Int, height: Int) -> Bool {
  boxes = tab.bounding_boxes(css(selector))
  not boxes.is_empty() and boxes.all(box => {
    box.x >= 0.0
      and box.x + box.width <= F64(width)
      and box.y >= 0.0
      and box.y + box.height <= F64(height)
  })
}

test "both buttons are in view with the snow, and stay in view as the page scrolls" {
  set_time_limit(120s)
  tab = resume(long_match(), :phone)
  calm(tab)
  for (width, height) in [(320, 568), (390, 800), (844, 390)] {
    tab.resize(width, height)
    tab.hover(css("h1"))
    expect is_in_view(tab, ".field, .second-thoughts button", width, height)
    expect not tab.bounding_box(css(".second-thoughts")).overlaps(tab.bounding_box(css(".field")))

    tab.hover("New match")
    expect not is_in_view(tab, "h1", width, height)
    expect is_in_view(tab, ".second-thoughts button", width, height)
    expect not tab.bounding_box(css(".second-thoughts")).overlaps(tab.bounding_box("New match"))
  }
}

test "a tap on a line brings the snow back into view, with the ways to go on" {
  set_time_limit(120s)
  tab = resume(long_match(), :phone)
  calm(tab)
  tab.resize(320, 568)
  for _ in 0..2 {
    tab.tap(css(".story li:nth-child(12) button"))
    wait(1s)
    expect status(tab) == "Undo 3 of 14"
    expect is_in_view(tab, ".field, .headline, .looking-back button", 320, 568)
    expect not tab.overflows_horizontally(css("html"))
  }

  tab.tap("Play from here")
  expect story(tab).size == 2
}

test "one tap on a hint's marker makes its undo" {
  set_time_limit(120s)
  tab = resume(Example.tracker_cuts_off.played().without_last(2), :phone)
  calm(tab)
  tab.tap("Hint")
  settle()
  expect tab.texts(css(".previewed .route")) == ["Back north-east, 2 strides"]
  take_in()
  tap_at(tab, 0.0, -1.0)
  expect story(tab)[0] == "Hazel bounded 2 strides."
}

test "on a phone, a stride ends in an arrowhead that points the way that it was walked" {
  set_time_limit(120s)
  device = each(Device.all)
  tab = open_game(device)

  // Ember's trail runs east. These are a barb, and where one would be if the arrow were turned
  // round.
  inked = [(-1.38, 1.09), (-1.21, 1.09)].map(((column, row)) => {
    (x, y) = pixel_of(tab, column, row)
    tab.color_at(board(), x, y).a > 200
  })

  expect inked == [device == :phone, false]
}
