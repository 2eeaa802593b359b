import random
import ./sketches { spot, standing, walk }

test "each species reads the same crossing in its own way" {
  (animal, expected) = each(
    (Animal.ember, [spot(-1, 0), spot(-2, 0), spot(-3, 0)].sorted()),
    (Animal.conker, [spot(-1, 0), spot(-1, -1)].sorted()),
    (Animal.hazel, [spot(-2, 0), spot(-1, -1)].sorted()),
  )
  var scene = standing([(animal, spot(0, 0))])
  scene.set_prints(walk(:slate, spot(-4, 0), [:east, :east, :east, :east]).prints, true)
  scene.set_prints(walk(:slate, spot(-1, -2), [:south_east, :south_east, :south_east]).prints, true)
  expect undos(scene, :russet).map(move => move.from).sorted() == expected
  expect undos(scene, :silver).is_empty()
}

test "a pounce could have come from any free spot that's two away" {
  var scene = standing([(:ember, spot(2, 0)), (:slate, spot(0, 0))])
  scene.put(:mist, spot(2, 0), is_caught: true)

  // Of the twelve, one is a den and Slate is on another.
  expect undos_of(scene, :ember).size == 10
}

// Every pounce and every walk of up to three strides that ends on a spot, without regard to rules.
fn every_move_to(animal: Animal, to: Spot) -> List<Move> {
  var moves = List<Move>(), walks: List<Move> = [Move { animal, from: to, to }]
  for _ in 0..3 {
    walks = walks.flat_map(shorter => Heading.all.filter_map(heading => {
      print = try grid.print_into(shorter.from, heading)
      some(Move { ..shorter, from: print.from, prints: [print] + shorter.prints })
    }))

    moves.extend(walks)
  }

  for from in 0..grid.spot_count {
    for victim in Animal.all { moves.push(Move { animal, from, to, victim }) }
  }

  moves
}

test "every undo that the rules allow is found, once" (places: [Place; 10], seed: u32) {
  var scene = Scene { places }, rng = random.new(seed)
  for edit is_there in scene.prints { is_there = rng.chance(0.5) }
  for animal in Animal.all {
    allowed = every_move_to(animal, scene.place(animal).spot).filter(move => can_undo(scene, move))
    found = undos_of(scene, animal)
    expect found.size == allowed.size and allowed.all(move => found.has(move))
  }

  for side in Side.all {
    offered = undos(scene, side)
    expect Set.of(offered).size == offered.size
  }
}
