// Helpers for setting out small scenes by hand.
import ./animals { Animal }
import ./grid { Heading, Print, Spot }
import ./scene { Move, Scene }

pub fn spot(column: Int, row: Int) -> Spot { grid.spot_at(column, row) else panic("off the field") }

pub fn walk(animal: Animal, from: Spot, headings: [Heading]) -> Move {
  var move = Move { animal, from, to: from }
  for heading in headings {
    move.prints.push(Print { from: move.to, heading })
    move.to = grid.neighbor(move.to, heading) else panic("off the field")
  }

  move
}

pub fn pounce(animal: Animal, from: Spot, to: Spot, victim: Animal) -> Move {
  Move { animal, from, to, victim }
}

// Fresh snow, with these animals out and the rest in their dens.
pub fn standing(spots: [(Animal, Spot)]) -> Scene {
  var sketch = Scene.at_dusk()
  for (animal, at) in spots { sketch.put(animal, at) }

  sketch
}
