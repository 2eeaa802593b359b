// README.md's rules of movement, written out a second time from its words. The forward and backward
// rules share their helpers, so it's these claims that would catch a slip in one. The spec
// functions here must never call those helpers. They only read a scene, and who each animal is.
import ./animals { Animal, Side, Species }
import ./backward { before, can_undo }
import ./forward { is_legal }
import ./grid { Heading, Print, Spot }
import ./scene { Move, Place, Scene }

// The rows have 5, 6, 7, 8, 9, 8, 7, 6 and 5 spots. This is how far a spot is from the middle of
// the field, in half strides to the east and in rows to the south.
spec fn position(spot: Spot) -> (Int, Int) {
  match spot {
    0..=4 => (2 * (spot - 2), -4)
    5..=10 => (2 * (spot - 7) - 1, -3)
    11..=17 => (2 * (spot - 14), -2)
    18..=25 => (2 * (spot - 21) - 1, -1)
    26..=34 => (2 * (spot - 30), 0)
    35..=42 => (2 * (spot - 38) - 1, 1)
    43..=49 => (2 * (spot - 46), 2)
    50..=55 => (2 * (spot - 52) - 1, 3)
    else => (2 * (spot - 58), 4)
  }
}

spec fn gap(from: Spot, to: Spot) -> (Int, Int) {
  (position(to).0 - position(from).0, position(to).1 - position(from).1)
}

spec fn stride(heading: Heading) -> (Int, Int) {
  match heading {
    :east => (2, 0)
    :south_east => (1, 1)
    :south_west => (-1, 1)
    :west => (-2, 0)
    :north_west => (-1, -1)
    :north_east => (1, -1)
  }
}

spec fn ends_at(print: Print, spot: Spot) -> Bool { gap(print.from, spot) == stride(print.heading) }

spec fn is_two_away(from: Spot, to: Spot) -> Bool {
  (east, south) = gap(from, to)
  (east.abs(), south.abs()) is (4, 0) | (3, 1) | (2, 2) | (0, 2)
}

pub proof fn a_print_joins_neighbors(print: Print, spot: Spot) {
  claim (print.to() == spot) == ends_at(print, spot)
}

pub proof fn a_pounce_covers_two_spots(from: Spot, to: Spot) {
  claim (grid.distance(from, to) == scene.pounce_length) == is_two_away(from, to)
}

spec fn is_den_of(side: Side, spot: Spot) -> Bool {
  match side {
    :russet => position(spot) is (8, 0) | (-4, 4) | (-4, -4)
    :silver => position(spot) is (-8, 0) | (4, -4) | (4, 4)
  }
}

pub proof fn the_dens_are_on_the_corners(side: Side, spot: Spot) {
  claim (animals.den_owner(spot) == side) == is_den_of(side, spot)
}

spec fn is_any_den(spot: Spot) -> Bool { is_den_of(:russet, spot) or is_den_of(:silver, spot) }

pub proof fn an_animal_is_home_in_its_own_dens(scene: Scene, animal: Animal) {
  claim scene.is_home(animal) == is_den_of(animal.side, scene.place(animal).spot)
}

spec fn team(side: Side) -> [Animal] {
  match side {
    :russet => [:ember, :conker, :hazel, :bracken, :clove]
    :silver => [:slate, :rime, :mist, :birch, :pearl]
  }
}

pub proof fn a_side_has_a_fox_a_stoat_and_three_hares(side: Side, animal: Animal) {
  claim (animal.side == side) == team(side).has(animal)
  claim team(side).map(member => member.species) == [:fox, :stoat, :hare, :hare, :hare]
  claim side.rival() != side
}

pub proof fn a_side_scores_its_animals_that_are_home(scene: Scene, side: Side) {
  claim scene.home_count(side) == team(side).count(animal => scene.is_home(animal))
}

spec fn doubles_back(first: Print, next: Print) -> Bool {
  (east, south) = stride(first.heading)
  stride(next.heading) == (-east, -south)
}

spec fn fits_gait(species: Species, prints: [Print]) -> Bool {
  match species {
    :fox => 1 <= prints.size <= 3 and every print in prints { print.heading == prints[0].heading }
    :stoat => 1 <= prints.size <= 3 and every i in 1..prints.size {
      prints[i].heading != prints[i - 1].heading and not doubles_back(prints[i - 1], prints[i])
    }
    :hare => prints.size == 2 and not doubles_back(prints[0], prints[1])
  }
}

pub proof fn each_species_has_its_gait(species: Species, prints: [Print]) {
  claim species.has_gait(prints) == fits_gait(species, prints)
}

spec fn preys_on(hunter: Animal, prey: Animal) -> Bool {
  hunter.species is :fox | :stoat and prey.species == :hare and hunter.side != prey.side
}

// A spot is open if it has no den, no other animal, and no mark of a pounce.
spec fn is_open(scene: Scene, mover: Animal, spot: Spot) -> Bool {
  not is_any_den(spot) and every other: Animal {
    if scene.place(other).spot == spot { other == mover }
  }
}

spec fn is_a_trail(move: Move) -> Bool {
  prints = move.prints
  prints.size > 0
    and prints[0].from == move.from
    and (every i in 1..prints.size { ends_at(prints[i - 1], prints[i].from) })
    and ends_at(prints[prints.size - 1], move.to)
    and move.to != move.from
}

spec fn is_a_walk(scene: Scene, move: Move) -> Bool {
  fits_gait(move.animal.species, move.prints)
    and is_a_trail(move)
    and is_open(scene, move.animal, move.to)
    and every i in 1..move.prints.size {
      passed = move.prints[i].from
      is_open(scene, move.animal, passed)
        or (move.animal.species == :hare and not is_any_den(passed))
    }
}

spec fn is_a_pounce(scene: Scene, move: Move, victim: Animal) -> Bool {
  preys_on(move.animal, victim)
    and move.prints.is_empty()
    and is_two_away(move.from, move.to)
    and is_open(scene, move.animal, move.from)
    and not is_any_den(move.to)
    and every other: Animal {
      if scene.place(other).spot == move.to { other == move.animal or other == victim }
    }
}

// An animal may step back into its own den, on to an open spot, or on to the mark of its prey.
spec fn may_step_back_to(scene: Scene, mover: Animal, spot: Spot) -> Bool {
  if is_any_den(spot) { return is_den_of(mover.side, spot) }
  every other: Animal {
    if other != mover and scene.place(other).spot == spot {
      scene.place(other).is_caught and preys_on(mover, other)
    }
  }
}

spec fn may_undo(scene: Scene, move: Move) -> Bool {
  if scene.place(move.animal) != Place { spot: move.to, is_caught: false } { return false }
  if move.victim is some(victim) {
    is_a_pounce(scene, move, victim)
      and scene.place(victim) == Place { spot: move.to, is_caught: true }
  } else {
    is_a_walk(scene, move)
      and may_step_back_to(scene, move.animal, move.from)
      and every print in move.prints { scene.has(print) }
  }
}

spec fn may_make(scene: Scene, move: Move) -> Bool {
  if scene.place(move.animal) != Place { spot: move.from, is_caught: false } { return false }
  if move.victim is some(victim) {
    is_a_pounce(scene, move, victim)
      and scene.place(victim) == Place { spot: move.to, is_caught: false }
  } else {
    is_a_walk(scene, move) and every print in move.prints { not scene.has(print) }
  }
}

pub proof fn just_these_moves_are_allowed(scene: Scene, move: Move) {
  claim can_undo(scene, move) == may_undo(scene, move)
  claim is_legal(scene, move) == may_make(scene, move)

  what_blocks_a_spot(scene, move.animal, move.from)
  if move.victim is some(victim) {
    what_blocks_a_pounce(scene, move, victim)
  } else {
    what_blocks_a_walk(scene, move)
  }
}

// The prints that it erases are claimed in backward.stet.
pub proof fn an_undo_moves_just_its_animals(scene: Scene, move: Move, animal: Animal) {
  require can_undo(scene, move)
  claim before(scene, move).place(animal)
    == if animal == move.animal {
      Place { spot: move.from, is_caught: false }
    } else if move.victim == animal {
      Place { spot: move.to, is_caught: false }
    } else {
      scene.place(animal)
    }
}

// No undo can take a point away from either side.
pub proof fn an_animal_that_is_home_stays_there(scene: Scene, move: Move, animal: Animal) {
  require can_undo(scene, move) and scene.is_home(animal)
  claim before(scene, move).place(animal) == scene.place(animal)
}

proof fn what_blocks_a_spot(scene: Scene, mover: Animal, spot: Spot) {
  claim animals.is_den(spot) == is_any_den(spot)
  claim scene.is_clear(mover, spot) == is_open(scene, mover, spot)
  claim scene.has_room(mover, spot) == may_step_back_to(scene, mover, spot)
}

proof fn what_blocks_a_pounce(scene: Scene, move: Move, victim: Animal) {
  require move.victim == victim
  claim scene.has_way_for(move) == is_a_pounce(scene, move, victim)

  a_pounce_covers_two_spots(move.from, move.to)
  what_blocks_a_spot(scene, move.animal, move.from)
}

proof fn what_blocks_a_walk(scene: Scene, move: Move) {
  require move.victim is none
  claim scene.has_way_for(move) == is_a_walk(scene, move)

  each_species_has_its_gait(move.animal.species, move.prints)
  prove every print: Print {
    every spot: Spot { (print.to() == spot) == ends_at(print, spot) }
  } by {
    a_print_joins_neighbors(print, spot)
  }

  prove every spot: Spot {
    animals.is_den(spot) == is_any_den(spot)
      and scene.is_clear(move.animal, spot) == is_open(scene, move.animal, spot)
  } by {
    what_blocks_a_spot(scene, move.animal, spot)
  }
}
