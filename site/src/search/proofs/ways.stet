// Why `way_home` is exact. Every real way is a loose one, the search misses no loose way, and a
// loose way that uses no print twice is real.
part of ways

// Everyone is in the same place, and no print is missing.
spec fn covers(scene: Scene, other: Scene) -> Bool {
  scene.places == other.places and every print: Print {
    if other.has(print) { scene.has(print) }
  }
}

// The scene that some loose undos lead to, if they're all allowed.
spec fn loose_end(scene: Scene, animal: Animal, scarce: [Print], way: [Move]) -> Scene? {
  first = way.first() else return scene
  if first.animal != animal or not can_undo(scene, first) { return none }
  loose_end(loosely_before(scene, first, scarce), animal, scarce, way[1..])
}

spec fn loosely_leads_home(scene: Scene, animal: Animal, scarce: [Print], way: [Move]) -> Bool {
  loose_end(scene, animal, scarce, way) is some(end) and end.is_home(animal)
}

proof fn other_prints_do_not_matter(scene: Scene, other: Scene, move: Move) {
  require can_undo(scene, move) and scene.places == other.places
  require every print in move.prints { other.has(print) }
  claim can_undo(other, move)
}

proof fn a_loose_undo_covers_a_real_one(loose: Scene, real: Scene, move: Move, scarce: [Print]) {
  require covers(loose, left_alone(real, move.animal))
  claim covers(
    loosely_before(loose, move, scarce),
    left_alone(before(left_alone(real, move.animal), move), move.animal),
  )
}

proof fn a_real_way_is_a_loose_one(
  loose: Scene,
  real: Scene,
  animal: Animal,
  scarce: [Print],
  way: [Move],
) {
  require covers(loose, left_alone(real, animal)) and leads_home(real, animal, way)
  claim loosely_leads_home(loose, animal, scarce, way)

  if way.first() is some(first) {
    lonely = left_alone(real, animal)
    other_prints_do_not_matter(lonely, loose, first)
    a_loose_undo_covers_a_real_one(loose, real, first, scarce)
    earlier = loosely_before(loose, first, scarce)
    a_real_way_is_a_loose_one(earlier, before(lonely, first), animal, scarce, way[1..])
  }
}

proof fn a_loose_way_uses_what_is_there(
  scene: Scene,
  animal: Animal,
  scarce: [Print],
  way: [Move],
) {
  require loosely_leads_home(scene, animal, scarce, way)
  claim every move in way {
    every print in move.prints { scene.has(print) }
  }

  if way.first() is some(first) {
    a_loose_way_uses_what_is_there(loosely_before(scene, first, scarce), animal, scarce, way[1..])
  }
}

proof fn a_scarce_print_is_never_reused(
  scene: Scene,
  animal: Animal,
  scarce: [Print],
  way: [Move],
) {
  require loosely_leads_home(scene, animal, scarce, way)
  claim if reused_print(way) is some(print) { not scarce.has(print) }

  if way.first() is some(first) {
    earlier = loosely_before(scene, first, scarce)
    a_loose_way_uses_what_is_there(earlier, animal, scarce, way[1..])
    a_scarce_print_is_never_reused(earlier, animal, scarce, way[1..])
  }
}

proof fn a_loose_way_without_reuse_is_real(
  loose: Scene,
  real: Scene,
  animal: Animal,
  scarce: [Print],
  way: [Move],
) {
  require covers(loose, left_alone(real, animal)) and loosely_leads_home(loose, animal, scarce, way)
  require every move in way {
    every print in move.prints { real.has(print) }
  }

  claim if reused_print(way) is none { leads_home(real, animal, way) }

  if reused_print(way) is none and way.first() is some(first) {
    lonely = left_alone(real, animal)
    a_loose_undo_covers_a_real_one(loose, real, first, scarce)
    earlier = loosely_before(loose, first, scarce)
    a_loose_way_without_reuse_is_real(earlier, before(lonely, first), animal, scarce, way[1..])
  }
}

proof fn a_loose_way_grows(scene: Scene, animal: Animal, scarce: [Print], way: [Move], move: Move) {
  claim if loose_end(scene, animal, scarce, way) is some(end)
      and move.animal == animal
      and can_undo(end, move) {
    loose_end(scene, animal, scarce, way + [move]) == loosely_before(end, move, scarce)
  }

  if way.first() is some(first) {
    a_loose_way_grows(loosely_before(scene, first, scarce), animal, scarce, way[1..], move)
  }
}

spec fn is_reached(past: Past, start: Scene, animal: Animal, scarce: [Print]) -> Bool {
  loose_end(start, animal, scarce, past.way) == past.scene and every print: Print {
    scarce.has(print) or past.scene.has(print) == start.has(print)
  }
}

spec fn are_reached(pasts: [Past], start: Scene, animal: Animal, scarce: [Print]) -> Bool {
  pasts.size > 0
    and pasts[0].way.is_empty()
    and every past in pasts { is_reached(past, start, animal, scarce) }
}

// Shorter ways come first, and those still to search differ by one undo at most.
spec fn are_in_order(pasts: [Past], searched: Int) -> Bool {
  0 <= searched <= pasts.size and every i in 0..pasts.size {
    every j in i..pasts.size {
      pasts[i].way.size <= pasts[j].way.size
        and (i < searched or pasts[j].way.size <= pasts[i].way.size + 1)
    }
  }
}

// The search has got as far as this undo would take it, and as soon.
spec fn is_followed(pasts: [Past], past: Past, move: Move, scarce: [Print]) -> Bool {
  any next in pasts {
    next.way.size <= past.way.size + 1
      and covers(next.scene, loosely_before(past.scene, move, scarce))
  }
}

spec fn are_searched(pasts: [Past], searched: Int, animal: Animal, scarce: [Print]) -> Bool {
  searched <= pasts.size and every i in 0..searched {
    not pasts[i].scene.is_home(animal) and every move: Move {
      if move.animal == animal and can_undo(pasts[i].scene, move) {
        is_followed(pasts, pasts[i], move, scarce)
      }
    }
  }
}

proof fn a_good_past_covers_another(
  pasts: [Past],
  other: Past,
  start: Scene,
  animal: Animal,
  scarce: [Print],
) {
  require are_reached(pasts, start, animal, scarce) and is_reached(other, start, animal, scarce)
  claim every past in pasts {
    if past.is_as_good_as(other, scarce) { covers(past.scene, other.scene) }
  }
}

// A way home from any past has to go through one that hasn't been searched.
proof fn a_way_leaves_the_searched(
  pasts: [Past],
  searched: Int,
  at: Int,
  scene: Scene,
  animal: Animal,
  scarce: [Print],
  way: [Move],
) {
  require are_in_order(pasts, searched) and are_searched(pasts, searched, animal, scarce)
  require 0 <= at < pasts.size and covers(pasts[at].scene, scene)
  require loosely_leads_home(scene, animal, scarce, way)
  claim searched < pasts.size and pasts[searched].way.size <= pasts[at].way.size + way.size

  if at < searched and way.first() is some(first) {
    past = pasts[at]
    other_prints_do_not_matter(scene, past.scene, first)
    prove is_followed(pasts, past, first, scarce)
    earlier = loosely_before(scene, first, scarce)
    prove covers(loosely_before(past.scene, first, scarce), earlier)
    prove every next in 0..pasts.size {
      if covers(pasts[next].scene, loosely_before(past.scene, first, scarce)) {
        searched < pasts.size and pasts[searched].way.size < pasts[next].way.size + way.size
      }
    } by {
      a_way_leaves_the_searched(pasts, searched, next, earlier, animal, scarce, way[1..])
    }
  }
}

proof fn no_way_has_been_missed(
  pasts: [Past],
  searched: Int,
  start: Scene,
  animal: Animal,
  scarce: [Print],
) {
  require are_reached(pasts, start, animal, scarce)
  require are_in_order(pasts, searched) and are_searched(pasts, searched, animal, scarce)
  claim every way: List<Move> {
    if loosely_leads_home(start, animal, scarce, way) {
      searched < pasts.size and pasts[searched].way.size <= way.size
    }
  } by {
    a_way_leaves_the_searched(pasts, searched, 0, start, animal, scarce, way)
  }
}
