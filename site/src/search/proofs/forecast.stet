// Why a way that an undo takes nothing from needs no recount. Walk it in two scenes, one with that
// undo made and one without. At each step they differ only by what the undo erased.
part of forecast

// The animal is in the same place, no mark is new, and nothing has gone but what `move` erases.
spec fn lacks_only(erased: Scene, whole: Scene, move: Move, animal: Animal) -> Bool {
  erased.place(animal) == whole.place(animal)
    and (every other: Animal {
      if erased.place(other).is_caught or (whole.place(other).is_caught and move.victim != other) {
        erased.place(other) == whole.place(other)
      }
    })
    and every print: Print {
      if whole.has(print) and not move.prints.has(print) { erased.has(print) }
    }
}

proof fn an_unspoiled_step_is_allowed(erased: Scene, whole: Scene, move: Move, step: Move) {
  require lacks_only(erased, whole, move, step.animal) and not takes_from(move, step)
  require can_undo(left_alone(whole, step.animal), step)
  claim can_undo(left_alone(erased, step.animal), step)
}

proof fn a_step_keeps_the_scenes_alike(erased: Scene, whole: Scene, move: Move, step: Move) {
  require lacks_only(erased, whole, move, step.animal)
  claim lacks_only(
    before(left_alone(erased, step.animal), step),
    before(left_alone(whole, step.animal), step),
    move,
    step.animal,
  )
}

proof fn a_way_leads_home_in_both(
  erased: Scene,
  whole: Scene,
  move: Move,
  animal: Animal,
  way: [Move],
) {
  require lacks_only(erased, whole, move, animal) and leads_home(whole, animal, way)
  require every step in way { not takes_from(move, step) }
  claim leads_home(erased, animal, way)

  if way.first() is some(step) {
    an_unspoiled_step_is_allowed(erased, whole, move, step)
    a_step_keeps_the_scenes_alike(erased, whole, move, step)
    a_way_leads_home_in_both(
      before(left_alone(erased, animal), step),
      before(left_alone(whole, animal), step),
      move,
      animal,
      way[1..],
    )
  }
}

proof fn an_unspoiled_way_still_leads_home(scene: Scene, move: Move, animal: Animal, way: [Move]) {
  require animal != move.animal and leads_home(scene, animal, way)
  require every step in way { not takes_from(move, step) }
  claim if can_undo(scene, move) { leads_home(before(scene, move), animal, way) }

  if can_undo(scene, move) {
    // A hare that's caught has no way home.
    prove move.victim != animal
    a_way_leads_home_in_both(before(scene, move), scene, move, animal, way)
  }
}
