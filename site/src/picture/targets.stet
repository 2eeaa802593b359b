// The things on the field that can be pointed at.
import math { pi }
import ../rules/animals { Animal }
import ../rules/scene { Move, Scene }
import ./layout { Point, point_of }

const largest_marker = 20.0

// This is just under half of the way to the nearest spot.
const room_at_a_spot = 50.0

// How far off a target the pointer may be.
const reach = 46.0

// A marker's label is also its key, so it's one character. These skip the letters that pick animals
// or look like digits. slow/census.stet checks that no field needs more.
pub const marker_labels: List<Text> = "123456789ABCDEGJKLMNPQRTUVWXYZ".chars.map(key => "{key}")

pub type Target = undo(Move) | animal(Animal)

pub data Marker { at: Point, radius: F64 }

// Each undo's marker is where it would leave the animal. Those that share a spot make a ring, from
// the west round to the east, and shrink if that would reach another spot's.
pub fn marker_of(moves: [Move], move: Move) -> Marker {
  sharing = moves.filter(other => other.from == move.from)
  seat = sharing.find(move) else panic("the move is on offer")
  if sharing.size == 1 {
    return Marker { at: point_of(move.from), radius: largest_marker }
  }

  // A marker's radius is this share of the ring's, when it just touches the next.
  half_angle = pi / F64(sharing.size)
  share = half_angle.sin()
  radius = min(largest_marker, room_at_a_spot * share / (1.0 + share))
  angle = pi / 2.0 + F64(2 * seat + 1) * half_angle
  Marker { at: point_of(move.from) + Point.polar(angle, radius / share), radius }
}

// The nearest target that's within reach. A marker covers any animal on its spot.
pub fn target_at(at: Point, scene: Scene, moves: [Move]) -> Target? {
  var targets = moves.map(move => (marker_of(moves, move).at, Target.undo(move)))
  for animal in Animal.all {
    place = scene.place(animal)
    is_under_hunter = place.is_caught and not scene.is_clear(animal, place.spot)
    if is_under_hunter or moves.any(move => move.from == place.spot) { continue }
    targets.push((point_of(place.spot) - Point { y: 14.0 }, :animal(animal)))
  }

  targets.sort_with((a, b) => (a.0 - at).length() < (b.0 - at).length())
  (point, target) = try targets.first()
  if (point - at).length() <= reach { target } else { none }
}
