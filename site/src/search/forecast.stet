// What an undo would do to everyone's way home.
import ../rules/animals { Animal }
import ../rules/backward { before, can_undo }
import ../rules/duel { Duel }
import ../rules/grid { Print }
import ../rules/scene { Move, Scene }
import ../rules/story { leads_to }
import ./ways { leads_home, left_alone, way_home }

part proofs/forecast

// An animal that's cut off altogether has none for its delay.
pub data Setback { animal: Animal, delay: Int? }

// The way is the mover's own, from where the undo leaves it.
pub data Forecast { move: Move, way: List<Move>?, setbacks: List<Setback> }

// Whether this is a way home that no other beats, or is none for an animal that has no way.
pub spec fn is_best(scene: Scene, animal: Animal, found: List<Move>?) -> Bool {
  (if found is some(way) { leads_home(scene, animal, way) }) and every other: List<Move> {
    if leads_home(scene, animal, other) { found is some(way) and way.size <= other.size }
  }
}

// The animal had a way home. The undo makes its best way longer by just the delay, or leaves none.
spec fn is_caused_by(scene: Scene, move: Move, setback: Setback) -> Bool {
  earlier = before(scene, move)
  setback.animal != move.animal and any old_way: List<Move> {
    is_best(scene, setback.animal, old_way) and match setback.delay {
      none => is_best(earlier, setback.animal, none)
      some(delay) => delay > 0 and any new_way: List<Move> {
        is_best(earlier, setback.animal, new_way) and new_way.size == old_way.size + delay
      }
    }
  }
}

// However soon the animal could get home, it still can after the undo.
spec fn spares(scene: Scene, move: Move, animal: Animal) -> Bool {
  every old_way: List<Move> {
    if leads_home(scene, animal, old_way) {
      any new_way: List<Move> {
        leads_home(before(scene, move), animal, new_way) and new_way.size <= old_way.size
      }
    }
  }
}

// Each other animal that the undo hinders is named once, and nobody else is.
spec fn comes_true(scene: Scene, offer: Forecast) -> Bool {
  move = offer.move
  is_best(before(scene, move), move.animal, offer.way)
    and offer.setbacks.all_distinct(named => named.animal)
    and (every named in offer.setbacks { is_caused_by(scene, move, named) })
    and every animal: Animal { is_accounted_for(scene, move, animal, offer.setbacks) }
}

spec fn is_accounted_for(scene: Scene, move: Move, animal: Animal, setbacks: [Setback]) -> Bool {
  animal == move.animal
    or spares(scene, move, animal)
    or setbacks.any(named => named.animal == animal)
}

// Undos are forecast together, so that the ways home from this scene are only searched for once.
pub fn forecasts(scene: Scene, moves: [Move]) -> List<Forecast> {
  claim result.map(offer => offer.move) == moves
  claim every offer in result {
    if can_undo(scene, offer.move) { comes_true(scene, offer) }
  }

  old_ways = Animal.all.map(animal => {
    if moves.any(move => move.animal != animal) { way_home(scene, animal) } else { none }
  })

  moves.map(move => forecast(scene, move, old_ways))
}

// An undo that has been made, and the scene that it was made in.
pub type Retraced { pub readonly scene: Scene, pub readonly forecast: Forecast }
  claim comes_true(@scene, @forecast)

// A match's undos in the order of its story, each with the forecast that it had at the time. Those
// that are already known aren't searched for again.
pub fn retrace(duel: Duel, known: [Retraced]) -> List<Retraced> {
  claim result.size == duel.undone.size
  claim every at, past in result {
    past.forecast.move == duel.undone[at]
      and leads_to(past.scene, duel.undone[at + 1..], duel.opening)
  }

  var earlier = duel, found = List<Retraced>()
  for move in duel.undone {
    earlier.take_back()
    found.push(recall(earlier.scene, move, known))
  }

  found
}

fn recall(scene: Scene, move: Move, known: [Retraced]) -> Retraced {
  proved require can_undo(scene, move)
  claim result.scene == scene and result.forecast.move == move

  known.first_where(past => past.forecast.move == move and past.scene == scene)
    else Retraced { scene, forecast: forecasts(scene, [move])[0] }
}

fn forecast(scene: Scene, move: Move, old_ways: [List<Move>?]) -> Forecast {
  proved require old_ways.size == Animal.all.size and every animal: Animal {
    animal == move.animal or is_best(scene, animal, old_ways[Int(animal)])
  }

  claim result.move == move
  claim if can_undo(scene, move) { comes_true(scene, result) }

  var setbacks = List<Setback>()
  for at, animal in Animal.all {
    invariant every named in setbacks {
      Int(named.animal) < at and is_caused_by(scene, move, named)
    }

    invariant every done: Animal {
      if Int(done) < at and can_undo(scene, move) { is_accounted_for(scene, move, done, setbacks) }
    }

    if setback(scene, move, animal, old_ways[at]) is some(named) { setbacks.push(named) }
  }

  Forecast { move, way: way_home(before(scene, move), move.animal), setbacks }
}

// Only a way that the undo spoils is searched for again.
fn setback(scene: Scene, move: Move, animal: Animal, best: List<Move>?) -> Setback? {
  proved require animal == move.animal or is_best(scene, animal, best)
  claim if result is some(named) { named.animal == animal and is_caused_by(scene, move, named) }

  claim if result is none and animal != move.animal and can_undo(scene, move) {
    spares(scene, move, animal)
  }

  if animal == move.animal { return none }
  old_way = try best
  if not old_way.any(step => takes_from(move, step)) {
    proof an_unspoiled_way_still_leads_home(scene, move, animal, old_way)
    return none
  }

  new_way = way_home(before(scene, move), animal) else return Setback { animal, delay: none }
  if new_way.size > old_way.size {
    Setback { animal, delay: new_way.size - old_way.size }
  } else {
    none
  }
}

// An undo can only delay another animal by using up a print or a mark that's on its way.
fn takes_from(move: Move, other: Move) -> Bool {
  is_same_pounce = move.victim is not none and move.victim == other.victim
  is_same_pounce or move.prints.any(print => other.prints.has(print))
}
