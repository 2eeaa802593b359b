// What a person is looking at while they choose an undo.
import ../picture/layout { Point }
import ../picture/targets { Target }
import ../rules/animals { Animal }
import ../rules/scene { Move }
import ../search/forecast { Forecast, forecasts }
import ../search/ways
import ./game

// Any animal can be picked, to see its way home, but only one that can move has offers.
pub var picked: Animal? = none
pub var pointed: Target? = none

pub live offers = list_offers()
pub live preview: Forecast? = @offers.first_where(offer => @pointed == :undo(offer.move))
pub live shown_way = find_shown_way()

// Short undos come first, and dead ends last. Markers that share a spot are put on the same side as
// their prints.
fn list_offers() -> List<Forecast> {
  duel = game.duel else return []
  moves = game.choices.filter(move => move.animal == @picked)
  forecasts(duel.scene, moves).sorted_by(offer => {
    (offer.way is none, offer.move.prints.size, offer.move.from, layout.eastness(offer.move.prints))
  })
}

fn find_shown_way() -> List<Move> {
  if @preview is some(offer) { return [offer.move] + (offer.way else []) }
  duel = game.duel else return []
  animal = if @pointed is some(:animal(hovered)) { hovered } else { @picked else return [] }
  ways.way_home(duel.scene, animal) else []
}

pub fn pick(animal: Animal?) {
  @picked = if game.outcome is none { animal } else { none }
  @pointed = none
}

pub fn point_to(target: Target?) { @pointed = target }

pub fn target_at(at: Point) -> Target? {
  if game.outcome is not none { return none }
  duel = try game.duel
  targets.target_at(at, duel.scene, @offers.map(offer => offer.move))
}

// With nothing hovering, a first tap on a marker shows the undo and a second makes it.
pub fn press(target: Target?) {
  match target {
    some(:undo(move)) => if @pointed == target { game.undo(move) } else { @pointed = target }
    some(:animal(animal)) => pick(animal)
    none => pick(none)
  }
}

task forget_after_each_undo {
  restart on game.duel

  pick(none)
}
