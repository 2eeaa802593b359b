// Searches one animal's possible pasts for its shortest way home.
import ../rules/animals { Animal }
import ../rules/backward { before, can_undo }
import ../rules/readings { undos_of }
import ../rules/scene { Move, Place, Scene }
import ./rough { rough_way }

// Whether an animal could make these undos one after another, and would then be home. Everyone else
// steps aside before each, including a hare that an earlier one has brought back.
pub spec fn leads_home(scene: Scene, animal: Animal, way: [Move]) -> Bool {
  first = way.first() else return scene.is_home(animal)
  lonely = left_alone(scene, animal)
  first.animal == animal
    and can_undo(lonely, first)
    and leads_home(before(lonely, first), animal, way[1..])
}

// The fewest undos that would bring an animal home. This is none only if it has no way at all.
pub fn way_home(scene: Scene, animal: Animal) -> List<Move>? {
  claim if result is some(way) { leads_home(scene, animal, way) }
  claim every other: List<Move> {
    if leads_home(scene, animal, other) { result is some(way) and way.size <= other.size }
  }

  exact_way(left_alone(scene, animal), animal)
}

// The others step aside into their dens, and the pounce marks stay.
pub fn left_alone(scene: Scene, animal: Animal) -> Scene {
  claim result.prints == scene.prints
  claim every other: Animal {
    stays = other == animal or scene.place(other).is_caught
    result.place(other)
      == if stays { scene.place(other) } else { Place { spot: other.side.dens()[0] } }
  }

  var lonely = scene
  for other in Animal.all {
    if other != animal and not scene.place(other).is_caught {
      lonely.put(other, other.side.dens()[0])
    }
  }

  lonely
}

// If the rough way uses a print twice, this tries each first undo for real.
fn exact_way(scene: Scene, animal: Animal) -> List<Move>? {
  way = try rough_way(scene, animal)
  prints = way.flat_map(move => move.prints)
  if Set.of(prints).size == prints.size { return way }

  ways = undos_of(scene, animal).filter_map(first => {
    exact_way(before(scene, first), animal).map(rest => [first] + rest)
  })

  ways.min_by(other => other.size)
}
