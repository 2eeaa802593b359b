// The player that rehearses a night, for both sides. Its undos decide which tracks each number
// gives, so they must never change. That's why it shares no code with the computer's player.
import ../rules/animals { Animal, Side }
import ../rules/backward { before }
import ../rules/duel { homes_to_win }
import ../rules/readings { undos }
import ../rules/scene { Move, Scene }
import ./rough { rough_length }

// These are counted in undos.
const cut_off_cost = 12
const caught_cost = 5

// It takes a win, or else the undo that leaves it least behind. A tie goes to the first.
pub fn choose(scene: Scene, side: Side) -> Move? {
  moves = undos(scene, side)
  moves.first_where(move => before(scene, move).home_count(side) >= homes_to_win)
    else moves.min_by(move => lag(before(scene, move), side))
}

fn lag(scene: Scene, side: Side) -> Int { work_left(scene, side) - work_left(scene, side.rival()) }

fn work_left(scene: Scene, side: Side) -> Int {
  costs = side.animals().map(animal => cost(scene, animal)).sorted()
  8 * costs[..homes_to_win].sum() + costs[homes_to_win]
}

fn cost(scene: Scene, animal: Animal) -> Int {
  if scene.is_home(animal) { return -1 }
  place = scene.place(animal)
  if not place.is_caught { return rough_length(scene, animal) else cut_off_cost }

  var restored = scene
  restored.put(animal, place.spot)
  min(cost(restored, animal) + caught_cost, cut_off_cost)
}
