import ./sketches { pounce, spot, standing, walk }

test "an animal can walk back along prints that another made, if they fit its gait" {
  var scene = standing([(:ember, spot(1, 1))])
  bend = walk(:mist, spot(0, 0), [:east, :south_east])
  scene.set_prints(bend.prints, true)
  expect not can_undo(scene, Move { ..bend, animal: :ember })

  last_stride = walk(:ember, spot(1, 0), [:south_east])
  expect can_undo(scene, last_stride)
  earlier = before(scene, last_stride)
  expect earlier.place(:ember).spot == spot(1, 0)
  expect bend.prints.map(print => earlier.has(print)) == [true, false]
}

test "nobody walks back over bare snow, or along a print that points the wrong way" {
  var scene = standing([(:ember, spot(0, 0))])
  scene.set_prints(walk(:slate, spot(0, 0), [:east]).prints, true)
  expect not can_undo(scene, walk(:ember, spot(-1, 0), [:east]))
  expect not can_undo(scene, walk(:ember, spot(1, 0), [:west]))
}

test "a den takes back only its own side" {
  animal = each(Animal.ember, Animal.slate)
  move = walk(animal, spot(4, 0), [:west])
  expect can_undo(after(Scene.at_dusk(), move), move) == (animal == :ember)
}

test "a hunter on a pounce mark can only undo the pounce, which brings its victim back" {
  hop = walk(:mist, spot(-2, 0), [:east, :east])
  scene = after(after(Scene.at_dusk(), hop), pounce(:ember, spot(2, 0), spot(0, 0), :mist))
  expect not can_undo(scene, Move { ..hop, animal: :ember })

  // The mark doesn't say where the hunter leapt from.
  leap = pounce(:ember, spot(0, -2), spot(0, 0), :mist)
  expect can_undo(scene, leap) and not can_undo(scene, hop)
  expect can_undo(before(scene, leap), hop)
}

test "only a hunter that could have made a pounce mark can step back on to it" {
  animal = each(Animal.ember, Animal.slate, Animal.hazel)
  move = walk(animal, spot(0, 0), [:east, :east])
  var scene = after(Scene.at_dusk(), move)
  scene.put(:mist, spot(0, 0), is_caught: true)
  expect can_undo(scene, move) == (animal == :ember)
}
