// Matches that have been played to their end.
import ../../rules/animals { Animal }
import ../../rules/duel { Duel }
import ../../search/opponent { Skill }
import ./matches { match_of }

pub type Example = silver_truer | russet_ahead | russet_truer | drawn | silver_wins | cub_wins

pub table Example.field(self) -> Int {
  :silver_truer or :russet_ahead or :russet_truer => 28
  :drawn       => 108
  :silver_wins => 39
  :cub_wins    => 178
}

pub fn Example.rival(self) -> Skill? {
  if self == :cub_wins { :cub } else { none }
}

pub fn Example.played(self) -> Duel { match_of(@field(), @rival(), @undos_by_hand()) }

const level_match: List<(Animal, Str)> = [
  (:ember, "Back north-east"),
  (:pearl, "Back east, south-east"),
  (:ember, "Back north-west"),
  (:rime, "Back north-west, south-west, north-west"),
  (:hazel, "Back south-east, south-west"),
  (:rime, "Back west, south-east, west"),
  (:hazel, "Back west, south-west"),
  (:slate, "Back east"),
  (:conker, "Back north-west, west"),
  (:conker, "Back west, north-west, south-west"),
]

fn Example.undos_by_hand(self) -> List<(Animal, Str)> {
  match self {
    :silver_truer => level_match
    :russet_ahead => level_match[..9]
      + [(Animal.conker, "Back west, north-west, north-east"), (Animal.conker, "Back north-east")]
    :russet_truer => level_match[..6] + [
      (Animal.conker, "Back north-west, west"),
      (Animal.slate, "Back east"),
      (Animal.conker, "Back west, north-west, south-west"),
      (Animal.hazel, "Back west, south-east"),
      (Animal.hazel, "Back north-east, south-east"),
      (Animal.hazel, "Back west, 2 strides"),
    ]
    :drawn => [
      (:conker, "Back north-east"),
      (:rime, "Leap north-east"),
      (:ember, "Back south-west, 2 strides"),
      (:rime, "Back south-east, east"),
      (:hazel, "Back west, north-west"),
      (:mist, "Back south-east, north-east"),
      (:hazel, "Back north-east, 2 strides"),
      (:slate, "Back north-east"),
      (:ember, "Back west"),
      (:slate, "Back south-east"),
      (:hazel, "Back north-east, west"),
      (:slate, "Back south-west"),
      (:slate, "Back south-east, 2 strides"),
    ]
    :silver_wins => [
      (:ember, "Back east, 3 strides"),
      (:rime, "Back east, north-east, south-east"),
      (:conker, "Back west, south-east"),
      (:rime, "Back south-west, west"),
      (:bracken, "Back south-east, west"),
      (:pearl, "Back north-west, south-west"),
      (:bracken, "Back south-west, 2 strides"),
      (:slate, "Back north-east, 3 strides"),
      (:conker, "Leap east"),
      (:slate, "Back east, 2 strides"),
      (:conker, "Back south-west, west"),
      (:mist, "Back west, north-east"),
      (:conker, "Back west"),
      (:mist, "Back north-west, west"),
      (:ember, "Leap north"),
      (:mist, "Back north-east, west"),
      (:birch, "Back north-west, east"),
      (:birch, "Back north-west, 2 strides"),
      (:slate, "Back north-east"),
    ]
    :cub_wins => [
      (:conker, "Leap north-west"),
      (:hazel, "Back east, north-east"),
      (:hazel, "Back south-east, north-east"),
      (:conker, "Back west, north-east"),
      (:ember, "Back south-west"),
      (:conker, "Back north-east, west"),
    ]
  }
}
