// What fits and stays in view, on phones and in small windows.
import test_tabs { BoundingBox, BrowserTab, css, wait }
import ../state/contest { Assists }
import ./helpers/examples { Example }
import ./helpers/matches { Match, random_match }
import ./helpers/visitor { calm, open_game, resume, status, story }

with test_tabs

test "the page fits a phone" {
  set_time_limit(120s)
  tab = open_game(:phone)
  tab.tap("Conker the stoat")
  expect not tab.overflows_horizontally(css("html"))
}

// Its story is too long for a phone's screen.
fn long_match() -> Match {
  random_match(none, it => it.undone.size == 14 and it.finish() is none)
}

fn is_in_view(tab: BrowserTab, selector: Str, width: Int, height: Int) -> Bool {
  boxes = tab.bounding_boxes(css(selector))
  not boxes.is_empty() and boxes.all(box => {
    box.x >= 0.0
      and box.x + box.width <= F64(width)
      and box.y >= 0.0
      and box.y + box.height <= F64(height)
  })
}

test "both buttons are in view with the snow, and stay in view as the page scrolls" {
  set_time_limit(120s)
  tab = resume(long_match(), :phone)
  calm(tab)
  for (width, height) in [(320, 568), (390, 800), (844, 390)] {
    tab.resize(width, height)
    tab.hover(css("h1"))
    expect is_in_view(tab, ".field, .second-thoughts button", width, height)
    expect not tab.bounding_box(css(".second-thoughts")).overlaps(tab.bounding_box(css(".field")))

    tab.hover("New match")
    expect not is_in_view(tab, "h1", width, height)
    expect is_in_view(tab, ".second-thoughts button", width, height)
    expect not tab.bounding_box(css(".second-thoughts")).overlaps(tab.bounding_box("New match"))
  }
}

test "a tap on a line brings the snow back into view, with the ways to go on" {
  set_time_limit(120s)
  tab = resume(long_match(), :phone)
  calm(tab)
  tab.resize(320, 568)
  for _ in 0..2 {
    tab.tap(css(".story li:nth-child(12) button"))
    wait(1s)
    expect status(tab) == "Undo 3 of 14"
    expect is_in_view(tab, ".field, .headline, .looking-back button", 320, 568)
    expect not tab.overflows_horizontally(css("html"))
  }

  tab.tap("Play from here")
  expect story(tab).size == 2
}

// Whether the ending is all on the field, and all that it holds is inside it.
fn ending_fits(tab: BrowserTab) -> Bool {
  card = tab.bounding_box(css(".ending"))
  is_inside(card, tab.bounding_box(css(".field")))
    and tab.bounding_boxes(css(".ending *")).all(part => is_inside(part, card))
}

fn is_inside(inner: BoundingBox, outer: BoundingBox) -> Bool {
  outer.x <= inner.x
    and inner.x + inner.width <= outer.x + outer.width
    and outer.y <= inner.y
    and inner.y + inner.height <= outer.y + outer.height
}

test "the ending fits where the panel leaves the field narrow" {
  set_time_limit(120s)
  tab = resume(Example.russet_wins.played())
  tab.resize(720, 600)
  expect ending_fits(tab)
}

test "the ending fits the field in windows of every shape" {
  set_time_limit(120s)
  assists = each(Assists {}, Assists { take_backs: 100, hints: 100 })
  tab = resume(Match { ..Example.russet_wins.played(), assists })
  for width in [320, 390, 640, 701, 760, 800, 850, 900, 1024, 1400] {
    for height in [360, 480, 520, 600, 700, 900] {
      tab.resize(width, height)
      expect ending_fits(tab)
    }
  }
}

test "the ending fits a phone, either way up" {
  set_time_limit(120s)
  assists = Assists { take_backs: 100, hints: 100 }
  tab = resume(Match { ..Example.russet_wins.played(), assists }, :phone)
  calm(tab)
  for width in [320, 330, 360, 390, 490, 521, 568, 701, 740, 844] {
    tab.resize(width, if width > 560 { 360 } else { 700 })
    expect ending_fits(tab)
  }
}
