// Finds the ways in which the tracks can be read. This only proposes moves, and `can_undo` decides.
import ./animals { Animal, Side }
import ./backward { can_undo }
import ./grid { Heading, Spot }
import ./scene { Move, Place, Scene, pounce_length }

pub fn undos(scene: Scene, side: Side) -> List<Move> {
  claim every move in result { move.animal.side == side and can_undo(scene, move) }

  side.animals().flat_map(animal => undos_of(scene, animal))
}

pub fn undos_of(scene: Scene, animal: Animal) -> List<Move> {
  claim every move in result { move.animal == animal and can_undo(scene, move) }

  arrivals(scene, animal, scene.place(animal).spot).filter(move => can_undo(scene, move))
}

// The moves by which the marks on the snow could have brought an animal to a spot, whoever may be
// in the way.
pub fn arrivals(scene: Scene, animal: Animal, to: Spot) -> List<Move> {
  claim every move in result { move.animal == animal }

  var found = List<Move>()
  mark = Place { spot: to, is_caught: true }
  victim = Animal.all.first_where(other => scene.place(other) == mark) else {
    add_longer_walks(scene, Move { animal, from: to, to }, edit found)
    return found
  }

  if not animal.hunts(victim) { return found }
  for from in 0..grid.spot_count {
    if grid.distance(from, to) == pounce_length { found.push(Move { animal, from, to, victim }) }
  }

  found
}

// Adds each walk that begins earlier than this one, and ends in the same way.
fn add_longer_walks(scene: Scene, walk: Move, edit found: List<Move>) {
  proved require every move in found { move.animal == walk.animal }
  claim every move in found { move.animal == walk.animal }

  species = walk.animal.species
  for heading in Heading.all {
    print = grid.print_into(walk.from, heading) else continue
    if not scene.has(print) { continue }
    if walk.prints.first() is some(next) and not species.can_turn(heading, next.heading) {
      continue
    }

    longer = Move { ..walk, from: print.from, prints: [print] + copy walk.prints }
    if longer.prints.size >= species.fewest_strides { found.push(longer) }
    if longer.prints.size < species.most_strides { add_longer_walks(scene, longer, edit found) }
  }
}
