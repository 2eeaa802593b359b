import ../rules/sketches { spot, standing, walk }

// Slate stands on the straight trail that would take Ember home in one undo.
fn shared_trail() -> Scene {
  var sketch = standing([(:ember, spot(1, 0)), (:slate, spot(2, 0))])
  sketch.set_prints(walk(:ember, spot(4, 0), [:west, :west, :west]).prints, true)
  sketch
}

fn forecast_of(scene: Scene, move: Move) -> Forecast { forecasts(scene, [move])[0] }

fn theft() -> Move { walk(:slate, spot(3, 0), [:west]) }

test "using up a rival's only trail cuts it off" {
  outlook = forecast_of(shared_trail(), theft())
  expect outlook.setbacks == [Setback { animal: :ember, delay: none }]
  expect outlook.way is none
}

test "a rival that has another trail is only delayed" {
  var sketch = shared_trail()
  sketch.set_prints(walk(:ember, spot(4, 0), [:north_west, :west, :west, :south_west]).prints, true)
  expect forecast_of(sketch, theft()).setbacks == [Setback { animal: :ember, delay: 2 }]
}

test "walking home hinders nobody who had no way" {
  outlook = forecast_of(shared_trail(), walk(:ember, spot(4, 0), [:west, :west, :west]))
  expect outlook.way?.size == 0 and outlook.setbacks.is_empty()
}
