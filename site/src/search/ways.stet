// Searches one animal's possible pasts for its shortest way home.
import ../rules/animals { Animal }
import ../rules/backward { before, can_undo }
import ../rules/grid { Print, Spot }
import ../rules/readings { undos_of }
import ../rules/scene { Move, Place, Scene }

part proofs/ways

// Whether an animal could make these undos one after another, and would then be home. Everyone else
// steps aside before each, including a hare that an earlier one has brought back.
pub spec fn leads_home(scene: Scene, animal: Animal, way: [Move]) -> Bool {
  first = way.first() else return scene.is_home(animal)
  lonely = left_alone(scene, animal)
  first.animal == animal
    and can_undo(lonely, first)
    and leads_home(before(lonely, first), animal, way[1..])
}

// The fewest undos that would bring an animal home. This is none only if it has no way at all.
pub fn way_home(scene: Scene, animal: Animal) -> List<Move>? {
  claim if result is some(way) { leads_home(scene, animal, way) }
  claim every other: List<Move> {
    if leads_home(scene, animal, other) { result is some(way) and way.size <= other.size }
  }

  claim terminates

  // There are too many pasts to keep track of every print in each, and few prints are ever wanted
  // twice. So a print is only treated as scarce once some way has tried to use it twice.
  start = left_alone(scene, animal)
  var scarce = List<Print>()
  loop {
    // No print becomes scarce twice, so the search starts over at most once for each.
    invariant scarce.all_distinct(print => print.index())
    decreases grid.print_count - scarce.size

    prove every other: List<Move> {
      if leads_home(scene, animal, other) { loosely_leads_home(start, animal, scarce, other) }
    } by {
      a_real_way_is_a_loose_one(start, scene, animal, scarce, other)
    }

    way = try shortest_loose_way(start, animal, scarce)
    proof a_loose_way_uses_what_is_there(start, animal, scarce, way)
    proof a_loose_way_without_reuse_is_real(start, scene, animal, scarce, way)
    proof a_scarce_print_is_never_reused(start, animal, scarce, way)
    scarce.push(reused_print(way) else return way)
    proof pigeonhole_in_range(scarce, print => print.index(), 0, grid.print_count)
  }
}

// The others step aside into their dens, and the pounce marks stay.
pub fn left_alone(scene: Scene, animal: Animal) -> Scene {
  claim result.prints == scene.prints
  claim every other: Animal {
    stays = other == animal or scene.place(other).is_caught
    result.place(other)
      == if stays { scene.place(other) } else { Place { spot: other.side.dens()[0] } }
  }

  var lonely = scene
  for other in Animal.all {
    if other != animal and not scene.place(other).is_caught {
      lonely.put(other, other.side.dens()[0])
    }
  }

  lonely
}

fn reused_print(way: [Move]) -> Print? {
  first = try way.first()
  rest = way[1..]
  first.prints.first_where(print => rest.any(move => move.prints.has(print)))
    else reused_print(rest)
}

// A loose undo erases only the prints that are scarce.
fn loosely_before(scene: Scene, move: Move, scarce: [Print]) -> Scene {
  claim every print: Print {
    result.has(print) == (scene.has(print) and not (move.prints.has(print) and scarce.has(print)))
  }

  erased = move.prints.filter(print => scarce.has(print))
  earlier = before(scene, Move { ..move, prints: erased })
  if move.victim is none { earlier } else { left_alone(earlier, move.animal) }
}

// A scene that the search has reached, and the loose undos that led to it. The animal's spot is
// kept too, as a quick way to tell most pasts apart.
data Past { scene: Scene, spot: Spot, way: List<Move> = [] }

// A breadth-first search. It goes by scenes and not by spots, since it can be worth coming back to
// a spot once a pounce's mark has gone.
fn shortest_loose_way(start: Scene, animal: Animal, scarce: [Print]) -> List<Move>? {
  claim if result is some(way) { loosely_leads_home(start, animal, scarce, way) }
  claim every other: List<Move> {
    if loosely_leads_home(start, animal, scarce, other) {
      result is some(way) and way.size <= other.size
    }
  }

  claim terminates

  var pasts: List<Past> = [Past { scene: start, spot: start.place(animal).spot }], searched = 0
  while searched < pasts.size {
    // Each past has a loose way to it, the nearest come first, and no undo has been passed over.
    invariant are_reached(pasts, start, animal, scarce)
      and are_in_order(pasts, searched)
      and are_searched(pasts, searched, animal, scarce)

    // No past is kept twice. `terminates` alone would let the search circle until memory ran out.
    invariant pasts.all_distinct(known => (known.spot, known.scene))
    decreases Size.largest() - searched

    proof no_way_has_been_missed(pasts, searched, start, animal, scarce)

    past = copy pasts[searched]
    if past.scene.is_home(animal) { return past.way }
    moves = undos_of(past.scene, animal)
    for tried, move in moves {
      invariant searched < pasts.size and pasts[searched] == past
      invariant are_in_order(pasts, searched)
      invariant every i in 0..tried { is_followed(pasts, past, moves[i], scarce) }

      earlier = Past {
        scene: loosely_before(past.scene, move, scarce),
        spot: move.from,
        way: past.way + [move],
      }

      proof a_loose_way_grows(start, animal, scarce, past.way, move)
      proof a_good_past_covers_another(pasts, earlier, start, animal, scarce)
      if not pasts.any(known => known.is_as_good_as(earlier, scarce)) { pasts.push(earlier) }
      prove is_followed(pasts, past, move, scarce)
    }

    searched += 1
  }

  proof no_way_has_been_missed(pasts, searched, start, animal, scarce)
  none
}

fn Past.is_as_good_as(self, other: Past, scarce: [Print]) -> Bool {
  @spot == other.spot
    and @scene.places == other.scene.places
    and scarce.all(print => @scene.has(print) or not other.scene.has(print))
}
