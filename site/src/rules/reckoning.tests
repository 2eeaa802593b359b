// Which of a finished match's undos really happened, on real snowfields.
import ../night/snowfield
import ../tests/helpers/examples { Example }

// The numbers of the true undos, from the first that was made, then each side's count, and the
// result.
fn reckoned(example: Example) -> (List<Int>, Int, Int, Outcome) {
  played = example.played().duel
  found = reckon(played, snowfield.true_story(example.field)) else panic("the match is over")
  var numbers = List<Int>()
  for i, move in played.undone.reversed() {
    if found.true_undos.has(move) { numbers.push(i + 1) }
  }

  (numbers, found.count(:russet), found.count(:silver), found.outcome)
}

test reckoned {
  :silver_truer => ([8], 0, 1, :truer(:silver))
  :russet_ahead => ([8], 0, 1, :ahead(:russet))
  :russet_truer => ([8, 10, 11, 12], 3, 1, :truer(:russet))
  :drawn        => ([], 0, 0, :drawn)
  :silver_wins  => ([1, 3, 6, 8, 9, 10, 12, 19], 3, 5, :won(:silver))
  :cub_wins     => ([3, 8, 9], 2, 1, :won(:silver))
}

test "there's no reckoning before the end, or by another field's night" {
  var played = Example.silver_truer.played().duel
  expect reckon(played, snowfield.true_story(29)) is none
  played.take_back()
  expect reckon(played, snowfield.true_story(28)) is none
}
