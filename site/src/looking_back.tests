// What the story says of each undo, and looking back at one.
import test_tabs { BrowserTab, css }
import ./rules/animals { Animal }
import ./rules/duel { Duel }
import ./visitor { match_of, resume }

with test_tabs

// On snowfield 45, the Tracker's Birch cuts off two of Russet's animals.
fn cutting_match() -> Duel {
  match_of(45, :tracker, [
    (Animal.conker, "Back north-east, east, south-west"),
    (Animal.conker, "Back south-west, west, north-west"),
  ])
}

fn open_cutting_match() -> BrowserTab { resume(cutting_match(), :tracker, field: 45) }

test "on snowfield 45, each line says whom its undo delayed or cut off" {
  set_time_limit(120s)
  tab = open_cutting_match()
  expect tab.texts(css(".story li")) == [
    "Birch bounded 2 strides. Cuts off Ember. Cuts off Hazel.",
    "Conker wove 3 strides.",
    "Birch bounded 2 strides. Delays Ember by 4.",
    "Conker wove 3 strides.",
    "And then it was dawn.",
  ]
}
