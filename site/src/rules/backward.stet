// The rules for undoing a move, which look only at what's on the snow now. The claims tie them to
// the forward rules in both directions.
import ./animals { Animal, den_owner, is_den }
import ./forward { after, is_legal }
import ./grid { Print }
import ./scene { Move, Place, Scene }

pub fn can_undo(scene: Scene, move: Move) -> Bool {
  mark = Place { spot: move.to, is_caught: true }
  if move.victim is some(victim) and scene.place(victim) != mark { return false }

  scene.place(move.animal) == Place { spot: move.to }
    and move.prints.all(print => scene.has(print))
    and scene.has_room(move.animal, move.from)
    and scene.has_way_for(move)
}

pub fn before(scene: Scene, move: Move) -> Scene {
  var earlier = scene
  earlier.set_prints(move.prints, false)
  earlier.put(move.animal, move.from)
  if move.victim is some(victim) { earlier.put(victim, move.to) }

  earlier
}

// An undo is allowed only if its forward move would be legal, and would lead back to this scene.
pub proof fn an_undo_matches_a_legal_move(scene: Scene, move: Move) {
  require can_undo(scene, move)
  claim is_legal(before(scene, move), move)
  claim after(before(scene, move), move) == scene
}

pub proof fn an_undo_erases_something(scene: Scene, move: Move) {
  require can_undo(scene, move)
  claim not move.prints.is_empty() or move.victim is not none
}

// An undo erases its own prints, once each, and leaves all the others as they were.
pub proof fn an_undo_erases_just_its_prints(scene: Scene, move: Move, print: Print) {
  require can_undo(scene, move)

  spec uses_of_print = move.prints.count(other => other == print)
  claim uses_of_print == Int(scene.has(print)) - Int(before(scene, move).has(print))
}

// An undo can't bring a rival home, so the two sides never get their third animal in together.
pub proof fn only_the_mover_gets_home(scene: Scene, move: Move, other: Animal) {
  require can_undo(scene, move) and other != move.animal
  claim before(scene, move).is_home(other) == scene.is_home(other)
}

pub proof fn undoing_a_pounce_restores_its_victim(scene: Scene, move: Move, victim: Animal) {
  require can_undo(scene, move) and move.victim == victim
  claim before(scene, move).place(victim)
    == Place { spot: scene.place(victim).spot, is_caught: false }
}

// No possible past is refused.
pub proof fn a_legal_move_can_be_undone(scene: Scene, move: Move) {
  require is_legal(scene, move) and scene.has_room(move.animal, move.from)
  claim can_undo(after(scene, move), move)
  claim before(after(scene, move), move) == scene
}

// Nobody is put in a rival's den, or on top of an animal that's standing in the open.
pub proof fn an_undo_crowds_nobody(scene: Scene, move: Move, moved: Animal, other: Animal) {
  require can_undo(scene, move) and (moved == move.animal or move.victim == moved)

  spec earlier = before(scene, move)
  spec spot = earlier.place(moved).spot
  claim den_owner(spot) != moved.side.rival()
  claim other == moved or is_den(spot) or earlier.place(other) != Place { spot }
}
