// Matches that have been played to their end, and which of their undos really happened.
import ./night/snowfield
import ./rules/animals { Animal }
import ./rules/duel { Duel }
import ./rules/reckoning { Outcome, reckon }
import ./search/opponent { Skill }
import ./visitor { match_of }

pub type Example = silver_truer | russet_ahead | russet_truer | drawn | silver_wins | cub_wins

pub table Example.field(self) -> Int {
  :silver_truer or :russet_ahead or :russet_truer => 28
  :drawn       => 108
  :silver_wins => 39
  :cub_wins    => 178
}

pub fn Example.rival(self) -> Skill? {
  if self == :cub_wins { :cub } else { none }
}

pub fn Example.played(self) -> Duel { match_of(@field(), @rival(), @undos_by_hand()) }

const level_match: List<(Animal, Str)> = [
  (:ember, "Back north-east"),
  (:pearl, "Back east, south-east"),
  (:ember, "Back north-west"),
  (:rime, "Back north-west, south-west, north-west"),
  (:hazel, "Back south-east, south-west"),
  (:rime, "Back west, south-east, west"),
  (:hazel, "Back west, south-west"),
  (:slate, "Back east"),
  (:conker, "Back north-west, west"),
  (:conker, "Back west, north-west, south-west"),
]

fn Example.undos_by_hand(self) -> List<(Animal, Str)> {
  match self {
    :silver_truer => level_match
    :russet_ahead => level_match[..9]
      + [(Animal.conker, "Back west, north-west, north-east"), (Animal.conker, "Back north-east")]
    :russet_truer => level_match[..6] + [
      (Animal.conker, "Back north-west, west"),
      (Animal.slate, "Back east"),
      (Animal.conker, "Back west, north-west, south-west"),
      (Animal.hazel, "Back west, south-east"),
      (Animal.hazel, "Back north-east, south-east"),
      (Animal.hazel, "Back west, 2 strides"),
    ]
    :drawn => [
      (:conker, "Back north-east"),
      (:rime, "Leap north-east"),
      (:ember, "Back south-west, 2 strides"),
      (:rime, "Back south-east, east"),
      (:hazel, "Back west, north-west"),
      (:mist, "Back south-east, north-east"),
      (:hazel, "Back north-east, 2 strides"),
      (:slate, "Back north-east"),
      (:ember, "Back west"),
      (:slate, "Back south-east"),
      (:hazel, "Back north-east, west"),
      (:slate, "Back south-west"),
      (:slate, "Back south-east, 2 strides"),
    ]
    :silver_wins => [
      (:ember, "Back east, 3 strides"),
      (:rime, "Back east, north-east, south-east"),
      (:conker, "Back west, south-east"),
      (:rime, "Back south-west, west"),
      (:bracken, "Back south-east, west"),
      (:pearl, "Back north-west, south-west"),
      (:bracken, "Back south-west, 2 strides"),
      (:slate, "Back north-east, 3 strides"),
      (:conker, "Leap east"),
      (:slate, "Back east, 2 strides"),
      (:conker, "Back south-west, west"),
      (:mist, "Back west, north-east"),
      (:conker, "Back west"),
      (:mist, "Back north-west, west"),
      (:ember, "Leap north"),
      (:mist, "Back north-east, west"),
      (:birch, "Back north-west, east"),
      (:birch, "Back north-west, 2 strides"),
      (:slate, "Back north-east"),
    ]
    :cub_wins => [
      (:conker, "Leap north-west"),
      (:hazel, "Back east, north-east"),
      (:hazel, "Back south-east, north-east"),
      (:conker, "Back west, north-east"),
      (:ember, "Back south-west"),
      (:conker, "Back north-east, west"),
    ]
  }
}

// The numbers of the true undos, from the first that was made, then each side's count, and the
// result.
fn reckoned(example: Example) -> (List<Int>, Int, Int, Outcome) {
  played = example.played()
  found = reckon(played, snowfield.true_story(example.field())) else panic("the match is over")
  var numbers = List<Int>()
  for i, move in played.undone.reversed() {
    if found.true_undos.has(move) { numbers.push(i + 1) }
  }

  (numbers, found.count(:russet), found.count(:silver), found.outcome)
}

test reckoned {
  :silver_truer => ([8], 0, 1, :truer(:silver))
  :russet_ahead => ([8], 0, 1, :ahead(:russet))
  :russet_truer => ([8, 10, 11, 12], 3, 1, :truer(:russet))
  :drawn        => ([], 0, 0, :drawn)
  :silver_wins  => ([1, 3, 6, 8, 9, 10, 12, 19], 3, 5, :won(:silver))
  :cub_wins     => ([3, 8, 9], 2, 1, :won(:silver))
}

test "there's no reckoning before the end, or by another field's night" {
  expect reckon(match_of(28, none, level_match[..9]), snowfield.true_story(28)) is none
  expect reckon(match_of(28, none, level_match), snowfield.true_story(29)) is none
}
