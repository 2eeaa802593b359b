import ../rules/animals { Animal }
import ../rules/backward { before }
import ../rules/grid
import ../rules/readings
import ../search/ways

test "a number always gives the same field, and another gives another" {
  expect opening(1) == opening(1) and opening(1) != opening(2)
}

test "a field opens with three animals a side near the middle, and each has a way home" {
  scene = opening(each(1, 2, 77, field_count))
  for side in Side.all {
    survivors = side.animals().filter(animal => not scene.place(animal).is_caught)
    expect survivors.map(animal => animal.species) == [:fox, :stoat, :hare]
    expect survivors.all(animal => grid.distance(scene.place(animal).spot, grid.middle) <= 2)
    expect survivors.all(animal => ways.way_home(scene, animal) is not none)
  }
}

test "what really happened is one of the ways to read the tracks, right back to fresh snow" {
  night = true_story(each(3, 4, 500))
  var scene = ending_of(night)
  for move in reverse night.moves {
    expect readings.undos_of(scene, move.animal).has(move)
    scene = before(scene, move)
  }

  expect not scene.prints.has(true) and Animal.all.all(animal => scene.is_home(animal))
}

test "matches that are played at random come to an end, and replay to their opening" {
  scene = opening(each(5, 6))
  var rng = random.new(1)
  for _ in 0..20 {
    var match_so_far = Duel(scene)
    while rng.choice(match_so_far.choices()) is some(move) { expect match_so_far.undo(move) }

    erased = match_so_far.undone.flat_map(move => move.prints)
    expect match_so_far.finish() is not none and Set.of(erased).size == erased.size
    expect replay(match_so_far.scene, match_so_far.undone) == scene
  }
}

fn fingerprint(number: FieldNumber) -> Int {
  scene = opening(number)
  places = scene.places.map(place => 2 * place.spot + Int(place.is_caught))
  var hash = 0
  for part in places + scene.prints.map(is_there => Int(is_there)) {
    hash = (131 * hash + part) % 999_983
  }

  hash
}

// A saved match names its field by number, so these must never change. Most are fields that would
// change if nights were judged by their true ways home.
test fingerprint {
  1    => 550496
  2    => 771412
  30   => 19599
  39   => 141746
  74   => 226754
  82   => 268786
  118  => 538879
  148  => 372367
  274  => 275156
  549  => 258059
  614  => 838681
  698  => 286593
  5196 => 7800
  9835 => 542986
  9999 => 876704
}
