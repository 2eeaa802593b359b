// Everyone's count of undos to go in a scene. Most ways are the same in a scene that's nearly the
// same, so a recount is much quicker than searching for them all again.
import ../rules/animals { Animal }
import ../rules/backward { before, can_undo }
import ../rules/grid { Print, print_count }
import ../rules/scene { Move, Scene }
import ./forecast { is_best }
import ./ways { leads_home, left_alone, way_home }

part proofs/tally

pub type Tally { pub readonly scene: Scene, ways: List<List<Move>?> }
  claim @ways.size == Animal.all.size and every animal: Animal {
    is_best(brought_back(@scene, animal), animal, @ways[Int(animal)])
  }

// A hare that's caught is counted as if it stood on its mark.
fn brought_back(scene: Scene, animal: Animal) -> Scene {
  var restored = scene
  restored.put(animal, scene.place(animal).spot)
  restored
}

pub fn Tally.new(scene: Scene) -> Tally {
  claim result.scene == scene

  Tally { scene, ways: Animal.all.map(animal => way_home(brought_back(scene, animal), animal)) }
}

// This is none for an animal that's cut off.
pub fn Tally.to_go(self, animal: Animal) -> Int? {
  claim result == way_home(brought_back(@scene, animal), animal)?.size
  claim if not @scene.place(animal).is_caught { result == way_home(@scene, animal)?.size }

  @ways[Int(animal)]?.size
}

pub fn Tally.recount(self, scene: Scene) -> Tally {
  claim result.scene == scene

  if not opens_no_way(@scene, scene) { return Tally(scene) }
  Tally { scene, ways: Animal.all.map(animal => @way_in(scene, animal)) }
}

// Only a new print, or a change to the pounce marks, can give a way to an animal that stands still.
fn opens_no_way(was: Scene, now: Scene) -> Bool {
  for i in 0..print_count {
    if now.prints[i] and not was.prints[i] { return false }
  }

  has_same_marks(was, now)
}

fn has_same_marks(one: Scene, other: Scene) -> Bool {
  Animal.all.all(hare => {
    (here, there) = (one.place(hare), other.place(hare))
    here == there or not (here.is_caught or there.is_caught)
  })
}

fn Tally.way_in(self, scene: Scene, animal: Animal) -> List<Move>? {
  proved require opens_no_way(@scene, scene)
  claim is_best(brought_back(scene, animal), animal, result)

  best = @ways[Int(animal)]
  is_spoiled = best is some(way) and way.any(step => step.prints.any(print => not scene.has(print)))
  if is_spoiled or scene.place(animal) != @scene.place(animal) {
    return way_home(brought_back(scene, animal), animal)
  }

  proof a_best_way_carries_over(@scene, scene, animal, best)
  best
}
