// Reads the picture back, and compares it with the scene.
import test_tabs { css, wait }
import ../night/snowfield
import ../rules/grid { Heading, Print }
import ./helpers/snow { board, hover_at, ink_at, pixel_of }
import ./helpers/visitor { Device, begin_match, open_game, row_for, settle, undo }

with test_tabs

test "a stride is drawn just where the scene has a print" {
  set_time_limit(120s)
  tab = open_game()
  scene = snowfield.opening(1)

  // No animal hides any of the three northern rows.
  for from in 0..18 {
    for heading in [Heading.east, Heading.north_east, Heading.north_west] {
      to = grid.neighbor(from, heading) else continue
      is_trodden = scene.has(Print { from, heading })
        or scene.has(Print { from: to, heading: heading.opposite() })
      column = F64(grid.offsets[from].column) + F64(heading.columns) / 2.0
      row = F64(grid.offsets[from].row) + F64(heading.rows) / 2.0
      expect ink_at(tab, column, row) == if is_trodden { :print } else { :bare }
    }
  }
}

test "each den flies its own side's pennant" {
  set_time_limit(120s)
  tab = open_game()
  colors = [4.45, -4.45].map(column => {
    (x, y) = pixel_of(tab, column + 0.265, -0.53)
    color = tab.color_at(css("canvas:first-child"), x, y)
    (color.r, color.b)
  })

  expect colors == [(200, 22), (28, 178)]
}

test "pointing at an undo tags the rival that it would delay" {
  set_time_limit(120s)
  tab = open_game()
  tab.click("Hazel the hare")
  (x, y) = pixel_of(tab, 1.55, -0.77)
  for (column, is_tagged) in [(2.0, false), (1.0, true)] {
    hover_at(tab, column, -1.0)
    settle()
    color = tab.color_at(board(), x, y)
    expect ((color.r, color.g, color.b) == (27, 37, 66)) == is_tagged
  }
}

test "a pounce's mark is drawn until it's undone, and the night deepens as prints go" {
  set_time_limit(120s)
  tab = open_game()
  begin_match(tab, "friend", 1)
  at_dawn = tab.attribute(css(".night"), "style")
  expect ink_at(tab, -2.0, 2.24) != :bare
  undo(tab, "Ember the fox", "Back west")
  undo(tab, "Slate the fox", "Leap north-west")
  undo(tab, "Ember the fox", "Back west")
  expect ink_at(tab, -2.0, 2.24) == :bare
  expect tab.attribute(css(".night"), "style") != at_dawn
}

test "a print's toes point the way that it was walked" {
  set_time_limit(120s)
  tab = open_game()

  // Ember's trail runs east. The first point is on a toe, and the second is where it would be if
  // the paw were turned round.
  expect ink_at(tab, -1.512, 1.092) == :print and ink_at(tab, -1.488, 0.908) != :print
}

test "an undo lifts its prints as the animal reaches them" {
  set_time_limit(120s)
  tab = open_game()
  tab.set_frame_rate(10)
  tab.click("Ember the fox")
  tab.click(row_for("Back west, 3 strides"))
  wait(400ms)
  expect ink_at(tab, -1.56, 1.03) == :russet
  wait(500ms)
  expect ink_at(tab, -1.56, 1.03) == :bare
}

test "an undo of Russet's leaves its outline in Russet's color" {
  set_time_limit(120s)
  tab = open_game()
  expect ink_at(tab, -0.575, 1.15) == :bare
  undo(tab, "Ember the fox", "Back west, 2 strides")
  expect ink_at(tab, -0.575, 1.15) == :russet
}

test "on a phone, a stride ends in an arrowhead that points the way that it was walked" {
  set_time_limit(120s)
  device = each(Device.all)
  tab = open_game(device)

  // Ember's trail runs east. These are a barb, and where one would be if the arrow were turned
  // round.
  inked = [(-1.38, 1.09), (-1.21, 1.09)].map(((column, row)) => {
    (x, y) = pixel_of(tab, column, row)
    tab.color_at(board(), x, y).a > 200
  })

  expect inked == [device == :phone, false]
}
