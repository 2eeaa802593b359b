// Makes fields by the hundred, and prints a fingerprint of each hundred's opening scenes. Its
// argument is a step, so 1 makes them all, and 10 makes every tenth hundred.
import codec
import parallel
import sha256
import /site/src/night/snowfield { FieldNumber, field_count }
import /site/src/picture/targets { marker_labels }
import /site/src/rules/animals { Animal, Side }
import /site/src/rules/grid { Heading, Print }
import /site/src/rules/readings { arrivals }
import /site/src/rules/scene { Scene }
import /site/src/search/ways { way_home }

// This names things as a saved match does, so it doesn't depend on how a scene is stored.
fn describe(scene: Scene) -> Text {
  var text = ""
  for animal in Animal.all {
    place = scene.place(animal)
    text.add("{animal.name} {place.spot} {place.is_caught}\n")
  }

  for from in 0..grid.spot_count {
    for heading in Heading.all {
      if scene.has(Print { from, heading }) { text.add("{from} {heading.name}\n") }
    }
  }

  text
}

// Each side has a fox, a stoat and a hare standing in the open, and all of them have a way home.
fn is_playable(scene: Scene) -> Bool {
  Side.all.all(side => {
    survivors = side.animals().filter(animal => not scene.place(animal).is_caught)
    survivors.map(animal => animal.species) == [:fox, :stoat, :hare]
      and survivors.all(animal => way_home(scene, animal) is some(way) and not way.is_empty())
  })
}

// Prints only ever vanish, so no animal will have more walks than lead to some spot at dawn.
fn has_enough_labels(scene: Scene) -> Bool {
  unmarked = Scene { ..Scene.at_dusk(), prints: scene.prints }
  for spot in 0..grid.spot_count {
    for animal in Side.russet.animals() {
      walks = arrivals(unmarked, animal, spot).count(walk => walk.from != spot)
      if walks > marker_labels.size { return false }
    }
  }

  true
}

fn survey(number: FieldNumber) -> Text {
  scene = snowfield.opening(number)
  if not is_playable(scene) { panic("field {number} isn't playable") }
  if not has_enough_labels(scene) { panic("field {number} could run out of markers' labels") }
  describe(scene)
}

fn main() {
  step = Env.args().last()?.to_int() else panic("give a step, such as 1 or 10")
  for first in 1..=field_count by 100 * step {
    last = min(first + 99, field_count)
    scenes = parallel.filled_by(last - first + 1, i => survey(first + i))
    Console.print("{first}-{last} {codec.hex(sha256.sha256(scenes.join("\n"))[..8])}")
  }
}
