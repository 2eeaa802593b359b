// Makes tracks, by playing a night forward from the dens under the ordinary rules.
import random { Rng }
import ../rules/animals { Animal, Side, animal_count }
import ../rules/forward { after, is_legal }
import ../rules/grid { Heading, Print, Spot }
import ../rules/scene { Move, Scene, pounce_length }
import ../rules/story { Story }

pub const hares_caught = 2

const turns_in_a_night = 36
const walks_considered = 16

// An animal rests once it has made this many strides and is near the middle.
const strides_in_a_night = 9
const resting_ring = 2

// A pounce can't come too soon, or its victim would be restored on its own doorstep.
const strides_before_pouncing = 4

type Night {
  scene: Scene,
  moves: List<Move> = [],
  strides: [Int; animal_count] = [0; animal_count],
}

// This is none if the night doesn't end with even losses and the survivors near the middle.
pub fn imagine_night(edit rng: Rng) -> Story? {
  var night = Night { scene: Scene.at_dusk() }
  for side in Side.all { night.shuffle_dens(side, edit rng) }

  start = copy night.scene
  for _ in 0..turns_in_a_night {
    for side in Side.all {
      if (night.find_pounce(side) else night.find_walk(side, edit rng)) is some(move) {
        night.make(move)
      }
    }
  }

  if night.has_ended_well() { Story { start, moves: night.moves } } else { none }
}

fn ring(spot: Spot) -> Int { grid.distance(spot, grid.middle) }

fn Night.shuffle_dens(edit self, side: Side, edit rng: Rng) {
  var sleepers = side.animals(), dens = side.dens()
  rng.shuffle(edit sleepers)
  rng.shuffle(edit dens)
  for i, animal in sleepers { @scene.put(animal, dens[i % dens.size]) }
}

fn Night.make(edit self, move: Move) {
  @scene = after(@scene, move)
  @strides[Int(move.animal)] += if move.victim is none { move.prints.size } else { pounce_length }
  @moves.push(move)
}

fn Night.losses(self, side: Side) -> Int {
  side.animals().count(animal => @scene.place(animal).is_caught)
}

fn Night.has_ended_well(self) -> Bool {
  Side.all.all(side => @losses(side) == hares_caught)
    and @scene.places.all(place => place.is_caught or ring(place.spot) <= resting_ring)
}

fn Night.find_pounce(self, side: Side) -> Move? {
  if @losses(side.rival()) == hares_caught { return none }
  for animal in side.animals() {
    for victim in side.rival().animals() {
      move = Move { animal, from: @scene.place(animal).spot, to: @scene.place(victim).spot, victim }
      is_time = min(@strides[Int(animal)], @strides[Int(victim)]) >= strides_before_pouncing
      if is_time and ring(move.to) < grid.radius and is_legal(@scene, move) { return move }
    }
  }

  none
}

fn Night.is_resting(self, animal: Animal) -> Bool {
  place = @scene.place(animal)
  place.is_caught
    or (@strides[Int(animal)] >= strides_in_a_night and ring(place.spot) <= resting_ring)
}

fn Night.find_walk(self, side: Side, edit rng: Rng) -> Move? {
  var rated = List<(Int, Move)>()
  for animal in side.animals() {
    if @is_resting(animal) { continue }
    for _ in 0..walks_considered {
      walk = random_walk(animal, @scene.place(animal).spot, edit rng) else continue
      if is_legal(@scene, walk) and not @overlaps_a_trail(walk) {
        rated.push((@appeal(walk) + rng.below(150), walk))
      }
    }
  }

  rated.sort_by(pair => -pair.0)
  rated.first()?.1
}

fn random_walk(animal: Animal, from: Spot, edit rng: Rng) -> Move? {
  species = animal.species
  var walk = Move { animal, from, to: from }, heading = try rng.choice(Heading.all)
  for _ in 0
      ..species.fewest_strides + rng.below(species.most_strides - species.fewest_strides + 1) {
    walk.prints.push(Print { from: walk.to, heading })
    walk.to = try grid.neighbor(walk.to, heading)
    heading = try rng.choice(Heading.all.filter(next => species.can_turn(heading, next)))
  }

  walk
}

// Prints that ran both ways between two spots would be legal, but hard to read.
fn Night.overlaps_a_trail(self, walk: Move) -> Bool {
  walk.prints.any(print => {
    grid.print_into(print.from, print.heading.opposite()) is some(oncoming) and @scene.has(oncoming)
  })
}

// Animals circle the edge before they spiral in, so that their trails cross, and those that have
// walked least go first.
fn Night.appeal(self, walk: Move) -> Int {
  so_far = @strides[Int(walk.animal)]
  progress = 100 * (so_far + walk.prints.size) / strides_in_a_night
  hundredths_of_a_ring = max(50, 420 - 35 * progress * progress / 1000)
  20 * walk.prints.size - 70 * so_far - (100 * ring(walk.to) - hundredths_of_a_ring).abs()
}
