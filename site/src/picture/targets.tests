import math { tau }
import ../night/snowfield
import ../rules/grid { Heading, Spot }
import ../rules/readings { undos_of }
import ../rules/sketches { spot, standing, walk }

test "two readings that end on one spot each get their own marker" {
  scene = standing([(:hazel, spot(1, 1))])
  moves = [
    walk(:hazel, spot(0, 0), [:south_east, :east]),
    walk(:hazel, spot(0, 0), [:east, :south_east]),
  ]
  expect target_at(Point { x: 480.0, y: 452.0 }, scene, moves) == :undo(moves[0])
  expect target_at(Point { x: 520.0, y: 452.0 }, scene, moves) == :undo(moves[1])
  expect target_at(Point { x: 659.0, y: 520.0 }, scene, moves) == :animal(:hazel)
  expect target_at(Point { x: 300.0, y: 452.0 }, scene, moves) is none
}

test "a hunter covers its prey, and a marker covers those in a den" {
  var scene = standing([(:ember, spot(3, 0))])
  scene.put(:mist, spot(3, 0), is_caught: true)
  move = walk(:ember, spot(4, 0), [:west])
  expect target_at(point_of(spot(3, 0)), scene, []) == :animal(:ember)
  expect target_at(Point { x: 924.0, y: 438.0 }, scene, [move]) == :undo(move)
}

test "on snowfield 485, none of Conker's markers lies under another" {
  moves = undos_of(snowfield.opening(485), :conker)
  points = moves.map(move => marker_of(moves, move).at)
  for i, point in points {
    expect points[..i].all(other => (other - point).length() >= largest_marker)
  }
}

// No field has more than five readings that end on one spot.
type Crowd = Int where 0 <= it <= 7

test "however markers crowd, each is whole, in view, and is what a click on it picks" (
  middle: Spot,
  crowds: [Crowd; 7],
) {
  var moves = List<Move>()
  for i, from in [middle] + Heading.all.filter_map(heading => grid.neighbor(middle, heading)) {
    for to in 0..crowds[i] { moves.push(Move { animal: :conker, from, to }) }
  }

  for i, move in moves {
    Marker { at, radius } = marker_of(moves, move)
    expect radius <= at.x <= layout.width - radius and radius <= at.y <= layout.height - radius
    expect radius >= 15.0
    for other in moves[..i].map(earlier => marker_of(moves, earlier)) {
      expect (other.at - at).length() > radius + other.radius - 0.01
    }

    for sixth in 0..6 {
      near_rim = at + Point.polar(tau * F64(sixth) / 6.0, 0.9 * radius)
      expect target_at(near_rim, Scene.at_dusk(), moves) == :undo(move)
    }
  }
}
