// What an undo would do to everyone's way home.
import ../rules/animals { Animal }
import ../rules/backward { before }
import ../rules/scene { Move, Scene }
import ./ways { way_home }

// An animal that's cut off altogether has none for its delay.
pub data Setback { animal: Animal, delay: Int? }

// The way is the mover's own, from where the undo leaves it.
pub data Forecast { move: Move, way: List<Move>?, setbacks: List<Setback> }

// Undos are forecast together, so that the ways home from this scene are only searched for once.
pub fn forecasts(scene: Scene, moves: [Move]) -> List<Forecast> {
  bystanders = Animal.all.filter(animal => moves.any(move => move.animal != animal))
  old_ways = bystanders.filter_map(animal => way_home(scene, animal))
  moves.map(move => {
    earlier = before(scene, move)
    spoiled = old_ways.filter(way => way.any(step => takes_from(move, step)))
    Forecast {
      move,
      way: way_home(earlier, move.animal),
      setbacks: spoiled.filter_map(way => setback(way, earlier)),
    }
  })
}

// An undo can only delay another animal by using up a print or a mark that's on its way.
fn takes_from(move: Move, other: Move) -> Bool {
  is_same_pounce = move.victim is not none and move.victim == other.victim
  move.animal != other.animal
    and (is_same_pounce or move.prints.any(print => other.prints.has(print)))
}

fn setback(old_way: [Move], earlier: Scene) -> Setback? {
  animal = old_way[0].animal
  new_way = way_home(earlier, animal) else return Setback { animal, delay: none }
  if new_way.size > old_way.size {
    Setback { animal, delay: new_way.size - old_way.size }
  } else {
    none
  }
}
