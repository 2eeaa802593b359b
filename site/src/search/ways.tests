import random { Rng }
import ../night/rough
import ../rules/sketches { pounce, spot, standing, walk }

// An animal at the end of a straight trail from the eastern den.
fn after_strides(animal: Animal, strides: Size) -> Scene {
  trail = walk(animal, spot(4, 0), List.filled(strides, grid.Heading.west))
  var sketch = standing([(animal, trail.to)])
  sketch.set_prints(trail.prints, true)
  sketch
}

fn length_after(animal: Animal, strides: Size) -> Int? {
  way_home(after_strides(animal, strides), animal)?.size
}

test "the same trail is shorter for some gaits than for others" {
  expect length_after(:ember, 6) == 2
  expect length_after(:hazel, 6) == 3
  expect length_after(:conker, 6) == 6
  expect length_after(:ember, 0) == 0
}

test "a hare can't use a trail of odd length, and nobody can use a rival's den" {
  expect length_after(:hazel, 5) is none
  expect length_after(:slate, 6) is none
}

test "an animal in the way is expected to move, but a pounce mark isn't" {
  var sketch = after_strides(:ember, 3)
  sketch.put(:hazel, spot(2, 0))
  expect way_home(sketch, :ember)?.size == 1
  sketch.put(:hazel, spot(2, 0), is_caught: true)
  expect way_home(sketch, :ember) is none and way_home(sketch, :hazel) is none
}

test "undoing a pounce can carry a hunter to another trail" {
  var sketch = after_strides(:ember, 1)
  sketch.put(:ember, spot(3, -2))
  sketch.put(:mist, spot(3, -2), is_caught: true)
  way = way_home(sketch, :ember) else panic("there's a way")
  expect way == [pounce(:ember, spot(3, 0), spot(3, -2), :mist), walk(:ember, spot(4, 0), [:west])]
}

test "once a pounce is undone, neither its mark nor its hare is in the way" {
  var sketch = after_strides(:ember, 3)
  sketch.put(:ember, spot(3, 0))
  sketch.put(:mist, spot(3, 0), is_caught: true)
  way = way_home(sketch, :ember) else panic("there's a way")
  expect way == [
    pounce(:ember, spot(1, 0), spot(3, 0), :mist),
    walk(:ember, spot(4, 0), [:west, :west, :west]),
  ]
}

test "the prints that led to a pounce's mark aren't there to cross it by" {
  var sketch = after_strides(:ember, 3)
  sketch.put(:mist, spot(3, 0), is_caught: true)
  expect way_home(sketch, :ember) is none
}

test "a way never needs the same print twice" {
  // Going round the triangle would make the hare's trail even, but only by reusing its last print.
  var sketch = after_strides(:hazel, 3)
  sketch.set_prints(walk(:slate, spot(1, 0), [:south_east, :north_east]).prints, true)
  expect rough.rough_length(sketch, :hazel) == 3
  expect way_home(sketch, :hazel) is none
}

// A trail that winds out from a den, with up to three pounce marks on it. It stays near the den, so
// that it keeps crossing itself.
fn tangle(animal: Animal, edit rng: Rng) -> Scene {
  den = animal.side.dens()[rng.below(3)]
  var sketch = Scene.at_dusk(), at = den, visited = List<grid.Spot>()
  for _ in 0..10 + rng.below(20) {
    print = grid.Print { from: at, heading: grid.Heading.all[rng.below(6)] }
    next = print.to() else continue
    if next == den or grid.distance(next, den) > 3 { continue }
    sketch.set_prints([print], true)
    if not visited.has(next) { visited.push(next) }
    at = next
  }

  sketch.put(animal, at)
  rng.shuffle(edit visited)
  for hare in [Animal.mist, :birch, :hazel] {
    if visited.pop() is some(mark) { sketch.put(hare, mark, is_caught: rng.chance(0.7)) }
  }

  sketch
}

// Makes every undo for real, from every scene that fewer undos have reached.
fn fewest_undos(scene: Scene, animal: Animal) -> Int? {
  var scenes = Set.of([scene]), undos = 0
  while not scenes.is_empty() {
    var earlier = Set<Scene>()
    for reached in scenes {
      if reached.is_home(animal) { return undos }
      var cleared = copy reached
      for other in Animal.all {
        if other == animal or reached.place(other).is_caught { continue }
        cleared.put(other, Scene.at_dusk().place(other).spot)
      }

      for move in undos_of(cleared, animal) { earlier.add(before(cleared, move)) }
    }

    scenes = earlier
    undos += 1
  }

  none
}

test "on tangled trails, a way is just as long as trying every undo shows" (seed: u32) {
  var rng = random.new(seed)
  for animal in [Animal.ember, :conker, :clove, :slate, :rime] {
    sketch = tangle(animal, edit rng)
    expect way_home(sketch, animal)?.size == fewest_undos(sketch, animal)
  }
}
