// The two sides, their animals, their dens, and how each kind of animal moves.
import ./grid { Heading, Print, Spot }

pub table Side | title: Str {
  russet       | "Russet"
  silver       | "Silver"
}

pub fn Side.rival(self) -> Side {
  if self == :russet { :silver } else { :russet }
}

pub table Species | fewest_strides: Int | most_strides: Int {
  fox             | 1                   | 3
  stoat           | 1                   | 3
  hare            | 2                   | 2
}

pub table Animal | title: Str | side: Side | species: Species {
  ember          | "Ember"    | :russet    | :fox
  conker         | "Conker"   | :russet    | :stoat
  hazel          | "Hazel"    | :russet    | :hare
  bracken        | "Bracken"  | :russet    | :hare
  clove          | "Clove"    | :russet    | :hare
  slate          | "Slate"    | :silver    | :fox
  rime           | "Rime"     | :silver    | :stoat
  mist           | "Mist"     | :silver    | :hare
  birch          | "Birch"    | :silver    | :hare
  pearl          | "Pearl"    | :silver    | :hare
}

pub const animal_count = 10

pub fn Side.animals(self) -> List<Animal> {
  claim every animal: Animal { result.has(animal) == (animal.side == self) }

  Animal.all.filter(animal => animal.side == self)
}

// Foxes and stoats hunt the other side's hares.
pub fn Animal.hunts(self, other: Animal) -> Bool {
  @species != :hare and other.species == :hare and other.side != @side
}

// Whether one stride may follow another in the same move. Nobody doubles straight back.
pub fn Species.can_turn(self, from: Heading, to: Heading) -> Bool {
  match self {
    :fox => to == from
    :stoat => to != from and to != from.opposite()
    :hare => to != from.opposite()
  }
}

pub fn Species.has_gait(self, prints: [Print]) -> Bool {
  for i in 1..prints.size {
    if not @can_turn(prints[i - 1].heading, prints[i].heading) { return false }
  }

  @fewest_strides <= prints.size <= @most_strides
}

// The sides' dens alternate round the six corners, so that their ways home have to cross.
pub fn Side.dens(self) -> [Spot; 3] {
  if self == :russet { russet_dens } else { silver_dens }
}

const russet_dens = [grid.corner(:east), grid.corner(:south_west), grid.corner(:north_west)]
const silver_dens = [grid.corner(:west), grid.corner(:north_east), grid.corner(:south_east)]

const den_owners: List<Side?> = List.filled_by(grid.spot_count, spot => {
  Side.all.first_where(side => side.dens().any(den => den == spot))
})

pub fn den_owner(spot: Spot) -> Side? { den_owners[spot] }
pub fn is_den(spot: Spot) -> Bool { den_owner(spot) is not none }
