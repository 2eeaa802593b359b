test "the snow rises as time runs backward, and never leaves the picture" {
  flake = Flake { start: Point { x: 100.0, y: 400.0 }, nearness: 1.0 }
  expect [1.0, -1.0, -11.0].map(seconds => flake.at(seconds).y) == [440.0, 360.0, 840.0]
}

fn with_prints(count: Int) -> Scene {
  var sketch = Scene.at_dusk()
  sketch.prints[..count].fill(true)
  sketch
}

expect [8, 6, 4, 0].map(left => darkness(with_prints(left), with_prints(8))) == [0.0, 0.5, 1.0, 1.0]
