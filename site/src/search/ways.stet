// Searches one animal's possible pasts for its shortest way home.
import ../rules/animals { Animal, is_den }
import ../rules/backward { before, can_undo }
import ../rules/grid { Spot, spot_count }
import ../rules/readings { undos_of }
import ../rules/scene { Move, Place, Scene }

// Whether an animal could make these undos one after another, and would then be home. Everyone else
// steps aside before each, including a hare that an earlier one has brought back.
pub spec fn leads_home(scene: Scene, animal: Animal, way: [Move]) -> Bool {
  first = way.first() else return scene.is_home(animal)
  lonely = left_alone(scene, animal)
  first.animal == animal
    and can_undo(lonely, first)
    and leads_home(before(lonely, first), animal, way[1..])
}

// The fewest undos that would bring an animal home. This is none only if it has no way at all.
pub fn way_home(scene: Scene, animal: Animal) -> List<Move>? {
  claim if result is some(way) { leads_home(scene, animal, way) }
  claim every other: List<Move> {
    if leads_home(scene, animal, other) { result is some(way) and way.size <= other.size }
  }

  exact_way(left_alone(scene, animal), animal)
}

// A quicker estimate of that way's length, which is never too long and is rarely too short.
pub fn rough_length(scene: Scene, animal: Animal) -> Int? {
  rough_way(left_alone(scene, animal), animal)?.size
}

// The others step aside into their dens, and the pounce marks stay.
pub fn left_alone(scene: Scene, animal: Animal) -> Scene {
  claim result.prints == scene.prints
  claim every other: Animal {
    stays = other == animal or scene.place(other).is_caught
    result.place(other)
      == if stays { scene.place(other) } else { Place { spot: other.side.dens()[0] } }
  }

  var lonely = scene
  for other in Animal.all {
    if other != animal and not scene.place(other).is_caught {
      lonely.put(other, other.side.dens()[0])
    }
  }

  lonely
}

// If the rough way uses a print twice, this tries each first undo for real.
fn exact_way(scene: Scene, animal: Animal) -> List<Move>? {
  way = try rough_way(scene, animal)
  prints = way.flat_map(move => move.prints)
  if Set.of(prints).size == prints.size { return way }

  ways = undos_of(scene, animal).filter_map(first => {
    exact_way(before(scene, first), animal).map(rest => [first] + rest)
  })

  ways.min_by(other => other.size)
}

// A breadth-first search over spots. It erases nothing, so a way that loops may use a print twice.
fn rough_way(scene: Scene, animal: Animal) -> List<Move>? {
  start = scene.place(animal)
  if start.is_caught { return none }

  var supposed = copy scene
  var reached_by = List.filled<Move?>(spot_count, none)
  var queue: List<Spot> = [start.spot], searched = 0
  while queue.get(searched) is some(spot) {
    if is_den(spot) { return moves_to(spot, reached_by) }
    searched += 1
    supposed.put(animal, spot)
    for move in undos_of(supposed, animal) {
      if move.from == start.spot or reached_by[move.from] is not none { continue }
      queue.push(move.from)
      reached_by[move.from] = move
    }
  }

  none
}

fn moves_to(den: Spot, reached_by: [Move?]) -> List<Move> {
  var moves = List<Move>(), spot = den
  while reached_by[spot] is some(move) {
    moves.push(move)
    spot = move.to
  }

  moves.reversed()
}
