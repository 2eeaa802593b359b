import ../night/snowfield
import ../rules/readings { undos_of }
import ../rules/sketches { spot, standing, walk }

test "two readings that end on one spot each get their own marker" {
  scene = standing([(:hazel, spot(1, 1))])
  moves = [
    walk(:hazel, spot(0, 0), [:south_east, :east]),
    walk(:hazel, spot(0, 0), [:east, :south_east]),
  ]
  expect target_at(Point { x: 480.0, y: 452.0 }, scene, moves) == :undo(moves[0])
  expect target_at(Point { x: 520.0, y: 452.0 }, scene, moves) == :undo(moves[1])
  expect target_at(Point { x: 659.0, y: 520.0 }, scene, moves) == :animal(:hazel)
  expect target_at(Point { x: 300.0, y: 452.0 }, scene, moves) is none
}

test "a hunter covers its prey, and a marker covers those in a den" {
  var scene = standing([(:ember, spot(3, 0))])
  scene.put(:mist, spot(3, 0), is_caught: true)
  move = walk(:ember, spot(4, 0), [:west])
  expect target_at(point_of(spot(3, 0)), scene, []) == :animal(:ember)
  expect target_at(Point { x: 924.0, y: 438.0 }, scene, [move]) == :undo(move)
}

test "on snowfield 485, none of Conker's markers lies under another" {
  moves = undos_of(snowfield.opening(485), :conker)
  points = moves.map(move => marker_point(moves, move))
  for i, point in points {
    expect points[..i].all(other => (other - point).length() >= marker_radius)
  }
}
