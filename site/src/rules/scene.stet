// A scene is all that can be seen on the snowfield at one moment. It's the same however it came
// about, since it keeps neither the order of its prints nor who made them.
import json { Json }
import ./animals { Animal, Side, animal_count, den_owner, is_den }
import ./grid { Print, Spot, print_count }

// A hare that's caught lies under the mark of the pounce, which is that move's footprint.
pub data Place { spot: Spot, is_caught: Bool = false }

pub data Scene { places: [Place; animal_count], prints: [Bool; print_count] = [false; print_count] }

// The opponent is given a scene, so a scene must have no room for how it came about.
pub proof fn a_scene_is_only_what_can_be_seen(one: Scene, other: Scene) {
  require one.prints == other.prints and every i in 0..animal_count {
    (a, b) = (one.places[i], other.places[i])
    a.spot == b.spot and a.is_caught == b.is_caught
  }

  claim one == other
}

// A move is always described as it happened, forward in time, even when it's being undone.
pub data Move {
  animal: Animal,
  from: Spot,
  to: Spot,
  prints: List<Print> = [],
  victim: Animal? = none,
}

Move is Json

pub const pounce_length = 2

// Fresh snow, with every animal in a den.
pub fn Scene.at_dusk() -> Scene {
  var scene = Scene { places: [Place { spot: 0 }; animal_count] }
  for animal in Animal.all { scene.put(animal, animal.side.dens()[Int(animal) % 3]) }

  scene
}

pub fn Scene.place(self, animal: Animal) -> Place { @places[Int(animal)] }

pub fn Scene.put(edit self, animal: Animal, spot: Spot, is_caught: Bool = false) {
  @places[Int(animal)] = Place { spot, is_caught }
}

pub fn Scene.has(self, print: Print) -> Bool { @prints[print.index()] }

pub fn Scene.set_prints(edit self, prints: [Print], is_there: Bool) {
  claim every i in 0..print_count {
    @prints[i] == if prints.any(print => print.index() == i) { is_there } else { (old @prints)[i] }
  }

  for print in prints { @prints[print.index()] = is_there }
}

pub fn Scene.is_home(self, animal: Animal) -> Bool { den_owner(@place(animal).spot) == animal.side }

pub fn Scene.home_count(self, side: Side) -> Int {
  Animal.all.count(animal => animal.side == side and @is_home(animal))
}

// Whether a spot is open snow, with no pounce mark and nobody but `animal` on it.
pub fn Scene.is_clear(self, animal: Animal, spot: Spot) -> Bool {
  not is_den(spot) and Animal.all.all(other => other == animal or @place(other).spot != spot)
}

// A den holds any number of its own side. Elsewhere an animal stands alone, or over its prey.
pub fn Scene.has_room(self, animal: Animal, spot: Spot) -> Bool {
  if den_owner(spot) is some(owner) { return owner == animal.side }
  Animal.all.all(other => {
    place = @place(other)
    other == animal or place.spot != spot or (place.is_caught and animal.hunts(other))
  })
}

// Whether a move suits its animal and has nothing in its way. That depends only on the bystanders,
// so it's the same just before the move and just after it.
pub fn Scene.has_way_for(self, move: Move) -> Bool {
  if move.victim is some(victim) {
    @has_way_to_pounce(move, victim)
  } else {
    @has_way_to_walk(move)
  }
}

fn Scene.has_way_to_pounce(self, move: Move, victim: Animal) -> Bool {
  move.animal.hunts(victim)
    and move.prints.is_empty()
    and grid.distance(move.from, move.to) == pounce_length
    and @is_clear(move.animal, move.from)
    and not is_den(move.to)
    and Animal.all.all(
      other => other == move.animal or other == victim or @place(other).spot != move.to
    )
}

fn Scene.has_way_to_walk(self, move: Move) -> Bool {
  move.animal.species.has_gait(move.prints)
    and move.is_unbroken()
    and move.prints[1..].all(print => @can_cross(move.animal, print.from))
    and @is_clear(move.animal, move.to)
}

// A hare bounds over anything but a den.
fn Scene.can_cross(self, animal: Animal, spot: Spot) -> Bool {
  if animal.species == :hare { not is_den(spot) } else { @is_clear(animal, spot) }
}

// Whether the prints lead from the move's start to its end, with none of them used twice.
fn Move.is_unbroken(self) -> Bool {
  spec joins_its_ends = @prints.first()?.from == @from and @prints.last()?.to() == @to
  spec has_no_gap = every i in 1..@prints.size { @prints[i - 1].to() == @prints[i].from }
  spec has_no_repeat = every i in 0..@prints.size { not @prints[..i].has(@prints[i]) }
  claim result == (joins_its_ends and has_no_gap and has_no_repeat and @to != @from)

  var spot = @from
  for i, print in @prints {
    invariant if i == 0 {
      spot == @from
    } else {
      @prints[0].from == @from and @prints[i - 1].to() == spot
    }

    if print.from != spot or @prints[..i].has(print) { return false }
    spot = print.to() else return false
  }

  spot == @to and @to != @from
}
