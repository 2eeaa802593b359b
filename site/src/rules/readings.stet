// Finds the ways in which the tracks can be read. This only proposes moves, and `can_undo` decides.
import ./animals { Animal, Side }
import ./backward { can_undo }
import ./grid { Heading, Print, Spot }
import ./scene { Move, Place, Scene, pounce_length }

pub spec fn has_an_undo(scene: Scene, side: Side) -> Bool {
  any move: Move { move.animal.side == side and can_undo(scene, move) }
}

spec fn has_no_repeat(moves: [Move]) -> Bool { moves.all_distinct(move => move) }

pub fn undos(scene: Scene, side: Side) -> List<Move> {
  claim every move in result { move.animal.side == side and can_undo(scene, move) }
  claim every move: Move {
    if move.animal.side == side and can_undo(scene, move) { result.has(move) }
  }

  claim result.is_empty() == not has_an_undo(scene, side)
  claim has_no_repeat(result)

  var found = List<Move>()
  for at, animal in Animal.all {
    invariant every move in found {
      Int(move.animal) < at and move.animal.side == side and can_undo(scene, move)
    }

    if animal.side == side { found.append(undos_of(scene, animal)) }
  }

  found
}

pub fn undos_of(scene: Scene, animal: Animal) -> List<Move> {
  claim has_no_repeat(result)
  claim every move in result { move.animal == animal and can_undo(scene, move) }
  claim every move: Move {
    if move.animal == animal and can_undo(scene, move) { result.has(move) }
  }

  arrivals(scene, animal, scene.place(animal).spot).filter(move => can_undo(scene, move))
}

// The moves by which the marks on the snow could have brought an animal to a spot, whoever may be
// in the way.
pub fn arrivals(scene: Scene, animal: Animal, to: Spot) -> List<Move> {
  claim has_no_repeat(result)
  claim every move in result { move.animal == animal }
  claim every move: Move {
    if move.animal == animal and move.to == to and can_undo(scene, move) { result.has(move) }
  }

  var found = List<Move>()
  mark = Place { spot: to, is_caught: true }
  victim = Animal.all.first_where(other => scene.place(other) == mark) else {
    add_longer_walks(scene, Move { animal, from: to, to }, edit found)
    return found
  }

  if not animal.hunts(victim) { return found }
  for from in 0..grid.spot_count {
    invariant has_no_repeat(found) and every move in found { move.from < from }
    invariant every spot: Spot {
      if spot < from and grid.distance(spot, to) == pounce_length {
        found.has(Move { animal, from: spot, to, victim })
      }
    }

    if grid.distance(from, to) == pounce_length { found.push(Move { animal, from, to, victim }) }
  }

  found
}

// Whether a move begins earlier than a walk, and ends in the same way.
spec fn ends_with(move: Move, walk: Move) -> Bool {
  extra = move.prints.size - walk.prints.size
  (move.animal, move.to, move.victim) == (walk.animal, walk.to, walk.victim)
    and extra > 0
    and move.prints[extra..] == walk.prints
    and move.prints[extra - 1].to() == walk.from
}

spec fn print_before(move: Move, walk: Move) -> Print {
  move.prints[move.prints.size - walk.prints.size - 1]
}

spec fn is_next_step(scene: Scene, move: Move, walk: Move) -> Bool {
  print = print_before(move, walk)
  extra = move.prints.size - walk.prints.size
  species = walk.animal.species
  grid.print_into(walk.from, print.heading) == print
    and scene.has(print)
    and (if walk.prints.first() is some(next) { species.can_turn(print.heading, next.heading) })
    and species.fewest_strides <= move.prints.size <= species.most_strides
    and move.prints[extra - 1..] == [print] + walk.prints
    and (if extra == 1 {
      move.from == print.from
    } else {
      move.prints[extra - 2].to() == print.from
    })
}

proof fn a_walk_grows_by_one_print(scene: Scene, move: Move, walk: Move) {
  require can_undo(scene, move) and ends_with(move, walk)
  claim is_next_step(scene, move, walk)

  grid.a_print_is_found_from_its_end(print_before(move, walk), walk.from)
}

// Unlike `ends_with`, this looks only at the prints.
spec fn has_tail(move: Move, walk: Move) -> Bool {
  extra = move.prints.size - walk.prints.size
  extra > 0 and move.prints[extra..] == walk.prints
}

// Adds each walk that begins earlier than this one, and ends in the same way.
fn add_longer_walks(scene: Scene, walk: Move, edit found: List<Move>) {
  proved require every move in found { move.animal == walk.animal }
  proved require has_no_repeat(found) and every move in found { not has_tail(move, walk) }
  claim has_no_repeat(found)
  claim every move in found { (old found).has(move) or has_tail(move, walk) }
  claim every move in found { move.animal == walk.animal }
  claim every move in old found { found.has(move) }
  claim every move: Move {
    if can_undo(scene, move) and ends_with(move, walk) { found.has(move) }
  }

  decreases max(0, walk.animal.species.most_strides - walk.prints.size)

  species = walk.animal.species
  for tried, heading in Heading.all {
    invariant every move in found {
      if has_tail(move, walk) {
        Int(print_before(move, walk).heading) < tried
      } else {
        (old found).has(move)
      }
    }

    invariant every move: Move {
      if can_undo(scene, move)
          and ends_with(move, walk)
          and Int(print_before(move, walk).heading) < tried {
        found.has(move)
      }
    }

    prove every move: Move {
      if can_undo(scene, move) and ends_with(move, walk) { is_next_step(scene, move, walk) }
    } by {
      a_walk_grows_by_one_print(scene, move, walk)
    }

    print = grid.print_into(walk.from, heading) else continue
    if not scene.has(print) { continue }
    if walk.prints.first() is some(next) and not species.can_turn(heading, next.heading) {
      continue
    }

    longer = Move { ..walk, from: print.from, prints: [print] + copy walk.prints }

    if longer.prints.size >= species.fewest_strides { found.push(longer) }
    if longer.prints.size < species.most_strides { add_longer_walks(scene, longer, edit found) }
  }
}
