// The measures by which a night is kept or thrown away. They're only estimates, but they decide
// which tracks each number gives, so their answers must never change.
import ../rules/animals { Animal }
import ../rules/backward { before }
import ../rules/readings { undos_of }
import ../rules/scene { Move, Scene }
import ../search/ways { left_alone }
import ./rough { rough_way }

pub fn undos_to_go(scene: Scene, animal: Animal) -> Int? {
  length_without_reuse(left_alone(scene, animal), animal)
}

// If the rough way uses a print twice, this tries each first undo for real.
fn length_without_reuse(scene: Scene, animal: Animal) -> Int? {
  way = try rough_way(scene, animal)
  prints = way.flat_map(move => move.prints)
  if Set.of(prints).size == prints.size { return way.size }

  rests =
    undos_of(scene, animal).filter_map(first => length_without_reuse(before(scene, first), animal))
  rests.min().map(rest => 1 + rest)
}

pub fn hinders_a_rival(scene: Scene, move: Move) -> Bool {
  earlier = before(scene, move)
  move.animal.side.rival().animals().any(rival => {
    old_length = undos_to_go(scene, rival) else return false
    new_length = undos_to_go(earlier, rival) else return true
    new_length > old_length
  })
}
