// What an undo would do to everyone's way home.
import ../rules/animals { Animal }
import ../rules/backward { before }
import ../rules/scene { Move, Scene }
import ./ways { way_home }

// An animal that's cut off altogether has none for its delay.
pub data Setback { animal: Animal, delay: Int? }

// The way is the mover's own, from where the undo leaves it.
pub data Forecast { move: Move, way: List<Move>?, setbacks: List<Setback> }

pub fn Forecast.new(scene: Scene, move: Move) -> Forecast {
  earlier = before(scene, move)
  others = Animal.all.filter(other => other != move.animal)
  Forecast {
    move,
    way: way_home(earlier, move.animal),
    setbacks: others.filter_map(other => setback(other, scene, earlier)),
  }
}

fn setback(animal: Animal, scene: Scene, earlier: Scene) -> Setback? {
  old_way = try way_home(scene, animal)
  new_way = way_home(earlier, animal) else return Setback { animal, delay: none }
  if new_way.size > old_way.size {
    Setback { animal, delay: new_way.size - old_way.size }
  } else {
    none
  }
}
