import ../rules/sketches { pounce, spot, walk }

test "a route is told backward" {
  expect route(walk(:ember, spot(0, 0), [:east])) == "Back west"
  expect route(walk(:ember, spot(0, 0), [:east, :east])) == "Back west, 2 strides"
  expect route(walk(:conker, spot(0, 0), [:east, :south_west])) == "Back north-east, west"
}

test "each of a pounce's twelve directions has its own name" {
  starts = [spot(2, 0), spot(1, 1), spot(0, 2), spot(-1, 2), spot(-1, -1), spot(1, -2)]
  expect starts.map(from => route(pounce(:ember, from, spot(0, 0), :mist))) == [
    "Leap east",
    "Leap east-south-east",
    "Leap south-east",
    "Leap south",
    "Leap west-north-west",
    "Leap north",
  ]

  var names = Set<Text>()
  for from in 0..grid.spot_count {
    if grid.distance(from, grid.middle) == 2 { names.add(direction(grid.middle, from)) }
  }

  expect names.size == 12
}

expect sentence(walk(:conker, spot(0, 0), [:east])) == "Conker wove 1 stride."

expect sentence(walk(:hazel, spot(4, 0), [:west, :west]))
  == "Hazel left the den and bounded 2 strides."

expect sentence(pounce(:rime, spot(2, 0), spot(0, 0), :clove)) == "Rime pounced on Clove."
