import ../rules/sketches { spot, standing, walk }

test "using up a trail hinders a rival only if it had a way home" {
  trail = walk(:ember, spot(4, 0), [:west, :west, :west])
  var sketch = standing([(:ember, spot(1, 0)), (:slate, spot(2, 0))])
  sketch.set_prints(trail.prints, true)
  expect hinders_a_rival(sketch, walk(:slate, spot(3, 0), [:west]))
  expect not hinders_a_rival(sketch, trail)
}
