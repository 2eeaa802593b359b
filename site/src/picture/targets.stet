// The things on the field that can be pointed at.
import ../rules/animals { Animal }
import ../rules/scene { Move, Scene }
import ./layout { Point, point_of }

pub const marker_radius = 20.0

// How far off a target the pointer may be.
const reach = 46.0

// A marker's label is also its key, so it's one character. These skip the letters that pick animals
// or look like digits. slow/census.stet checks that no field needs more.
pub const marker_labels: List<Text> = "123456789ABCDEGJKLMNPQRTUVWXYZ".chars.map(key => "{key}")

pub type Target = undo(Move) | animal(Animal)

// Each undo's marker is where it would leave the animal. Those that share a spot sit side by side.
pub fn marker_point(moves: [Move], move: Move) -> Point {
  neighbors = moves.filter(other => other.from == move.from)
  seat =
    F64(neighbors.find(move) else panic("the move is on offer")) - F64(neighbors.size - 1) / 2.0
  point_of(move.from) + Point { x: 2.0 * marker_radius * seat }
}

// The nearest target that's within reach. A marker covers any animal on its spot.
pub fn target_at(at: Point, scene: Scene, moves: [Move]) -> Target? {
  var targets = moves.map(move => (marker_point(moves, move), Target.undo(move)))
  for animal in Animal.all {
    place = scene.place(animal)
    is_under_hunter = place.is_caught and not scene.is_clear(animal, place.spot)
    if is_under_hunter or moves.any(move => move.from == place.spot) { continue }
    targets.push((point_of(place.spot) - Point { y: 14.0 }, :animal(animal)))
  }

  targets.sort_with((a, b) => (a.0 - at).length() < (b.0 - at).length())
  (point, target) = try targets.first()
  if (point - at).length() <= reach { target } else { none }
}
