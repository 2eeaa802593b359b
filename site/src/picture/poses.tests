import ../rules/sketches { pounce, spot, walk }

test "a walker follows its prints round a bend, and faces the way that they point" {
  move = walk(:conker, spot(0, 0), [:east, :south_west])
  poses = [0.0, 0.25, 0.75, 1.0].map(progress => Motion { move, progress }.pose(Scene.at_dusk()))
  expect poses.map(pose => (pose.at.x, pose.at.y))
    == [(500.0, 452.0), (553.0, 452.0), (579.5, 496.0), (553.0, 540.0)]
  expect poses.map(pose => pose.facing) == [1.0, 1.0, -1.0, -1.0]
}

test "a pounce is highest halfway" {
  move = pounce(:ember, spot(-1, 0), spot(1, 0), :mist)
  pose = Motion { move, progress: 0.5 }.pose(Scene.at_dusk())
  expect pose.at == layout.center and pose.lift == 90.0
}

test "two animals in one den sit either side of its middle" {
  seats =
    [Animal.ember, Animal.bracken].map(animal => at_rest(Scene.at_dusk(), animal, spot(4, 0)).at.x)
  expect seats == [914.5, 933.5]
}
