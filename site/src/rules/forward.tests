import ./sketches { pounce, spot, standing, walk }

test "a walk leaves a print for each stride, and nobody may tread in it again" {
  move = walk(:ember, spot(0, 0), [:east, :east])
  start = standing([(:ember, spot(0, 0)), (:slate, spot(-1, 0))])
  expect is_legal(start, move)

  later = after(start, move)
  expect later.place(:ember) == Place { spot: spot(2, 0) }
  expect later.prints.count(is_there => is_there) == 2
    and move.prints.all(print => later.has(print))
  expect is_legal(later, walk(:slate, spot(-1, 0), [:east]))
  expect not is_legal(later, walk(:slate, spot(-1, 0), [:east, :east]))
}

test "a hare bounds over an animal that blocks a fox, and nobody stops on it" {
  start = standing([(:ember, spot(-1, 0)), (:hazel, spot(0, -1)), (:slate, spot(0, 0))])
  expect is_legal(start, walk(:hazel, spot(0, -1), [:south_east, :south_east]))
  expect not is_legal(start, walk(:ember, spot(-1, 0), [:east, :east]))
  expect not is_legal(start, walk(:ember, spot(-1, 0), [:east]))
}

test "a walk's prints have to join its two ends" {
  start = standing([(:conker, spot(0, 0))])
  move = walk(:conker, spot(0, 0), [:east, :south_east])
  expect is_legal(start, move)
  expect not is_legal(start, Move { ..move, to: spot(2, 0) })
  expect not is_legal(start, Move { ..move, prints: move.prints.reversed() })
  expect not is_legal(start, walk(:conker, spot(0, 0), [:east, :south_west, :north_west]))
}

test "a hunter pounces on a rival hare from exactly two spots away" {
  start = standing([
    (:ember, spot(0, 0)), (:mist, spot(1, 1)), (:birch, spot(1, 0)), (:hazel, spot(-2, 0)),
  ])
  move = pounce(:ember, spot(0, 0), spot(1, 1), :mist)
  expect is_legal(start, move)
  expect after(start, move).place(:mist) == Place { spot: spot(1, 1), is_caught: true }
  expect not is_legal(after(start, move), walk(:mist, spot(1, 1), [:west, :west]))
  expect not is_legal(start, pounce(:ember, spot(0, 0), spot(1, 0), :birch))
  expect not is_legal(start, pounce(:ember, spot(0, 0), spot(-2, 0), :hazel))
}

test "a hare is safe in its den" {
  start = standing([(:ember, spot(-2, 0)), (:mist, spot(-4, 0))])
  expect not is_legal(start, pounce(:ember, spot(-2, 0), spot(-4, 0), :mist))
}
