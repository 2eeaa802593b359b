// A quick guess at an animal's way home, only for judging nights. Changing its answers would change
// which tracks a field's number gives.
import ../rules/animals { Animal, is_den }
import ../rules/grid { Spot, spot_count }
import ../rules/readings { undos_of }
import ../rules/scene { Move, Scene }
import ../search/ways { left_alone }

pub fn rough_length(scene: Scene, animal: Animal) -> Int? {
  rough_way(left_alone(scene, animal), animal)?.size
}

// A breadth-first search over spots. It erases nothing, so it may use a print twice, and it misses
// the ways that open up once a pounce's mark has gone.
pub fn rough_way(scene: Scene, animal: Animal) -> List<Move>? {
  start = scene.place(animal)
  if start.is_caught { return none }

  var supposed = copy scene
  var reached_by = List.filled<Move?>(spot_count, none)
  var queue: List<Spot> = [start.spot], searched = 0
  while queue.get(searched) is some(spot) {
    if is_den(spot) { return moves_to(spot, reached_by) }
    searched += 1
    supposed.put(animal, spot)
    for move in undos_of(supposed, animal) {
      if move.from == start.spot or reached_by[move.from] is not none { continue }
      queue.push(move.from)
      reached_by[move.from] = move
    }
  }

  none
}

fn moves_to(den: Spot, reached_by: [Move?]) -> List<Move> {
  var moves = List<Move>(), spot = den
  while reached_by[spot] is some(move) {
    moves.push(move)
    spot = move.to
  }

  moves.reversed()
}
