// What the story says of each undo, and looking back at one.
import test_tabs { BrowserTab, css }
import ./rules/animals { Animal }
import ./rules/duel { Duel }
import ./visitor { board, ink_at, match_of, pixel_of, resume, settle }

with test_tabs

// On snowfield 45, the Tracker's Birch cuts off two of Russet's animals.
fn cutting_match() -> Duel {
  match_of(45, :tracker, [
    (Animal.conker, "Back north-east, east, south-west"),
    (Animal.conker, "Back south-west, west, north-west"),
  ])
}

fn open_cutting_match() -> BrowserTab { resume(cutting_match(), :tracker, field: 45) }

test "on snowfield 45, each line says whom its undo delayed or cut off" {
  set_time_limit(120s)
  tab = open_cutting_match()
  expect tab.texts(css(".story li")) == [
    "Birch bounded 2 strides. Cuts off Ember. Cuts off Hazel.",
    "Conker wove 3 strides.",
    "Birch bounded 2 strides. Delays Ember by 4.",
    "Conker wove 3 strides.",
    "And then it was dawn.",
  ]
}

// Whether this point of the board is half covered, in just this color.
fn is_faint(tab: BrowserTab, column: F64, row: F64, ink: visitor.Ink) -> Bool {
  (x, y) = pixel_of(tab, column, row)
  ink_at(tab, column, row) == ink and 100 < tab.color_at(board(), x, y).a < 150
}

test "the latest undo is a faint outline in its side's color, even after a reload" {
  set_time_limit(120s)
  tab = open_cutting_match()

  // Birch went from (-1, 0) to (1, -2), and Conker before that from (0, 2) to (-1, 3) and on.
  for (column, row) in [(-0.5, -0.5), (0.5, -1.5)] {
    expect is_faint(tab, column + 0.146, row, :silver) and ink_at(tab, column, row) == :bare
  }

  expect ink_at(tab, -0.354, 2.5) == :bare

  // Back at Russet's second turn, the latest is Birch's first, which came west into (-1, 0).
  tab.click("Take back")
  settle()
  expect is_faint(tab, -0.575, 0.15, :silver)
  expect not is_faint(tab, -0.354, -0.5, :silver)
}
