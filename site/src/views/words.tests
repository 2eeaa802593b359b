import ../rules/sketches { pounce, spot, walk }
import ../search/forecast { forecasts }

test "a route is told backward" {
  expect route(walk(:ember, spot(0, 0), [:east])) == "Back west"
  expect route(walk(:ember, spot(0, 0), [:east, :east])) == "Back west, 2 strides"
  expect route(walk(:conker, spot(0, 0), [:east, :south_west])) == "Back north-east, west"
}

test "each of a pounce's twelve directions has its own name" {
  starts = [spot(2, 0), spot(1, 1), spot(0, 2), spot(-1, 2), spot(-1, -1), spot(1, -2)]
  expect starts.map(from => route(pounce(:ember, from, spot(0, 0), :mist))) == [
    "Leap east",
    "Leap east-south-east",
    "Leap south-east",
    "Leap south",
    "Leap west-north-west",
    "Leap north",
  ]

  var names = Set<Text>()
  for from in 0..grid.spot_count {
    if grid.distance(from, grid.middle) == 2 { names.add(direction(grid.middle, from)) }
  }

  expect names.size == 12
}

test "each kind of count has its own words" {
  trail = walk(:ember, spot(4, 0), [:west, :west, :west])
  var sketch = sketches.standing([(:ember, spot(1, 0)), (:slate, spot(2, 0))])
  sketch.set_prints(trail.prints, true)
  sketch.put(:mist, spot(0, 0), is_caught: true)
  expect [Animal.ember, :slate, :mist, :hazel].map(animal => standing(sketch, animal))
    == ["1 to go", "cut off", "caught", "home"]

  moves = [trail, walk(:ember, spot(3, 0), [:west, :west]), walk(:slate, spot(3, 0), [:west])]
  offers = forecasts(sketch, moves)
  expect offers.map(outlook) == ["home", "1 to go", "dead end"]
  expect offers[2].setbacks.map(setback) == ["Cuts off Ember."]
}

expect sentence(walk(:conker, spot(0, 0), [:east])) == "Conker wove 1 stride."

expect sentence(walk(:hazel, spot(4, 0), [:west, :west]))
  == "Hazel left the den and bounded 2 strides."

expect sentence(pounce(:rime, spot(2, 0), spot(0, 0), :clove)) == "Rime pounced on Clove."

test "owning up leaves out a count of zero" {
  expect owning_up(Assists { take_backs: 2, hints: 1 }) == "With 2 take-backs and 1 hint."
  expect owning_up(Assists { take_backs: 1 }) == "With 1 take-back."
  expect owning_up(Assists { hints: 3 }) == "With 3 hints."
  expect owning_up(Assists {}) is none
}
