// Why a way that's carried over is still the best. It's still there to walk, and any way in the new
// scene was there in the old one too.
part of tally

// The animal and the marks are in the same places, and the other scene has this way's prints.
spec fn also_has(one: Scene, other: Scene, animal: Animal, way: [Move]) -> Bool {
  one.place(animal) == other.place(animal) and has_same_marks(one, other) and every step in way {
    every print in step.prints {
      if one.has(print) { other.has(print) }
    }
  }
}

proof fn a_way_carries_over(one: Scene, other: Scene, animal: Animal, way: [Move]) {
  require leads_home(one, animal, way) and also_has(one, other, animal, way)
  claim leads_home(other, animal, way)

  if way.first() is some(step) {
    (here, there) = (left_alone(one, animal), left_alone(other, animal))
    a_way_carries_over(before(here, step), before(there, step), animal, way[1..])
  }
}

proof fn a_best_way_carries_over(was: Scene, now: Scene, animal: Animal, best: List<Move>?) {
  require opens_no_way(was, now) and was.place(animal) == now.place(animal)
  require is_best(brought_back(was, animal), animal, best)
  require if best is some(way) {
    every step in way {
      every print in step.prints { now.has(print) }
    }
  }

  claim is_best(brought_back(now, animal), animal, best)

  (old_scene, new_scene) = (brought_back(was, animal), brought_back(now, animal))
  if best is some(way) { a_way_carries_over(old_scene, new_scene, animal, way) }
  prove every other: List<Move> {
    if leads_home(new_scene, animal, other) { leads_home(old_scene, animal, other) }
  } by {
    a_way_carries_over(new_scene, old_scene, animal, other)
  }
}
