// The rules of the night as it ran forward, in which each move leaves prints or catches a hare.
import ./scene { Move, Place, Scene }

pub fn is_legal(scene: Scene, move: Move) -> Bool {
  if move.victim is some(victim) and scene.place(victim) != Place { spot: move.to } { return false }

  scene.place(move.animal) == Place { spot: move.from }
    and move.prints.all(print => not scene.has(print))
    and scene.has_way_for(move)
}

pub fn after(scene: Scene, move: Move) -> Scene {
  var later = scene
  later.set_prints(move.prints, true)
  later.put(move.animal, move.to)
  if move.victim is some(victim) { later.put(victim, move.to, is_caught: true) }

  later
}
