import ../rules/sketches { pounce, spot, standing, walk }

// An animal at the end of a straight trail from the eastern den.
fn after_strides(animal: Animal, strides: Size) -> Scene {
  trail = walk(animal, spot(4, 0), List.filled(strides, grid.Heading.west))
  var sketch = standing([(animal, trail.to)])
  sketch.set_prints(trail.prints, true)
  sketch
}

fn length_after(animal: Animal, strides: Size) -> Int? {
  way_home(after_strides(animal, strides), animal)?.size
}

test "the same trail is shorter for some gaits than for others" {
  expect length_after(:ember, 6) == 2
  expect length_after(:hazel, 6) == 3
  expect length_after(:conker, 6) == 6
  expect length_after(:ember, 0) == 0
}

test "a hare can't use a trail of odd length, and nobody can use a rival's den" {
  expect length_after(:hazel, 5) is none
  expect length_after(:slate, 6) is none
}

test "an animal in the way is expected to move, but a pounce mark isn't" {
  var sketch = after_strides(:ember, 3)
  sketch.put(:hazel, spot(2, 0))
  expect way_home(sketch, :ember)?.size == 1
  sketch.put(:hazel, spot(2, 0), is_caught: true)
  expect way_home(sketch, :ember) is none and way_home(sketch, :hazel) is none
}

test "undoing a pounce can carry a hunter to another trail" {
  var sketch = after_strides(:ember, 1)
  sketch.put(:ember, spot(3, -2))
  sketch.put(:mist, spot(3, -2), is_caught: true)
  way = way_home(sketch, :ember) else panic("there's a way")
  expect way == [pounce(:ember, spot(3, 0), spot(3, -2), :mist), walk(:ember, spot(4, 0), [:west])]
}

test "a way never needs the same print twice" {
  // Going round the triangle would make the hare's trail even, but only by reusing its last print.
  var sketch = after_strides(:hazel, 3)
  sketch.set_prints(walk(:slate, spot(1, 0), [:south_east, :north_east]).prints, true)
  expect rough_length(sketch, :hazel) == 3
  expect way_home(sketch, :hazel) is none
}
