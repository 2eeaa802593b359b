// The matches that several tests use. All but the last have been played to their end.
import ../../rules/animals { Animal }
import ../../search/opponent { Skill }
import ./matches { Match, match_of }

pub table Example  | field: Int | rival: Skill? {
  silver_truer     | 28         | none
  russet_ahead     | 28         | none
  russet_truer     | 28         | none
  drawn            | 108        | none
  silver_wins      | 39         | none
  russet_wins      | 1          | none
  cub_wins         | 178        | :cub
  elder_wins       | 22         | :elder
  tracker_cuts_off | 45         | :tracker
}

pub fn Example.played(self) -> Match { match_of(@field, @rival, @undos_by_hand()) }

const level_match: List<(Animal, Str)> = [
  (:ember, "Back north-east"),
  (:pearl, "Back east, south-east"),
  (:ember, "Back north-west"),
  (:rime, "Back north-west, south-west, north-west"),
  (:hazel, "Back south-east, south-west"),
  (:rime, "Back west, south-east, west"),
  (:hazel, "Back west, south-west"),
  (:slate, "Back east"),
  (:conker, "Back north-west, west"),
  (:conker, "Back west, north-west, south-west"),
]

fn Example.undos_by_hand(self) -> List<(Animal, Str)> {
  match self {
    :silver_truer => level_match
    :russet_ahead => level_match[..9]
      + [(Animal.conker, "Back west, north-west, north-east"), (Animal.conker, "Back north-east")]
    :russet_truer => level_match[..6] + [
      (Animal.conker, "Back north-west, west"),
      (Animal.slate, "Back east"),
      (Animal.conker, "Back west, north-west, south-west"),
      (Animal.hazel, "Back west, south-east"),
      (Animal.hazel, "Back north-east, south-east"),
      (Animal.hazel, "Back west, 2 strides"),
    ]
    :drawn => [
      (:conker, "Back north-east"),
      (:rime, "Leap north-east"),
      (:ember, "Back south-west, 2 strides"),
      (:rime, "Back south-east, east"),
      (:hazel, "Back west, north-west"),
      (:mist, "Back south-east, north-east"),
      (:hazel, "Back north-east, 2 strides"),
      (:slate, "Back north-east"),
      (:ember, "Back west"),
      (:slate, "Back south-east"),
      (:hazel, "Back north-east, west"),
      (:slate, "Back south-west"),
      (:slate, "Back south-east, 2 strides"),
    ]
    :silver_wins => [
      (:ember, "Back east, 3 strides"),
      (:rime, "Back east, north-east, south-east"),
      (:conker, "Back west, south-east"),
      (:rime, "Back south-west, west"),
      (:bracken, "Back south-east, west"),
      (:pearl, "Back north-west, south-west"),
      (:bracken, "Back south-west, 2 strides"),
      (:slate, "Back north-east, 3 strides"),
      (:conker, "Leap east"),
      (:slate, "Back east, 2 strides"),
      (:conker, "Back south-west, west"),
      (:mist, "Back west, north-east"),
      (:conker, "Back west"),
      (:mist, "Back north-west, west"),
      (:ember, "Leap north"),
      (:mist, "Back north-east, west"),
      (:birch, "Back north-west, east"),
      (:birch, "Back north-west, 2 strides"),
      (:slate, "Back north-east"),
    ]

    // Russet wins with a hare that Silver brought back.
    :russet_wins => [
      (:hazel, "Back north-west, north-east"),
      (:rime, "Back north-west, north-east, north-west"),
      (:hazel, "Back west, north-east"),
      (:rime, "Back north-east, south-east, north-east"),
      (:hazel, "Back north-west, west"),
      (:slate, "Leap north-west"),
      (:bracken, "Back south-west, south-east"),
      (:slate, "Back north-east, 2 strides"),
      (:bracken, "Back north-east, south-east"),
      (:slate, "Back west"),
      (:bracken, "Back west, 2 strides"),
      (:slate, "Back north-east, 2 strides"),
      (:conker, "Back east, north-east, south-east"),
      (:slate, "Back east"),
      (:conker, "Leap north-east"),
      (:birch, "Back east, south-west"),
      (:conker, "Back east"),
    ]
    :cub_wins => [
      (:conker, "Leap north-west"),
      (:hazel, "Back east, north-east"),
      (:hazel, "Back south-east, north-east"),
      (:conker, "Back west, north-east"),
      (:ember, "Back south-west"),
      (:conker, "Back north-east, west"),
    ]

    // The Elder wins with an undo of Pearl's.
    :elder_wins => [
      (:conker, "Back north-west, east"),
      (:ember, "Leap east-north-east"),
      (:ember, "Back south-west"),
      (:conker, "Leap west-south-west"),
      (:conker, "Back west"),
      (:conker, "Back south-west, north-west"),
    ]

    // The Tracker's Birch cuts off two of Russet's animals.
    :tracker_cuts_off => [
      (:conker, "Back north-east, east, south-west"),
      (:conker, "Back south-west, west, north-west"),
    ]
  }
}
