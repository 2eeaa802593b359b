// What a person is looking at while they choose an undo.
import ../picture/layout { Point }
import ../picture/targets { Target }
import ../rules/animals { Animal }
import ../rules/scene { Move }
import ../search/forecast { Forecast, forecasts }
import ../search/ways
import ./game
import ./looking
import ./person
import ./presses

// Any animal can be picked, to see its way home, but only one that can move has offers.
pub var picked: Animal? = none
pub var pointed: Target? = none

// A hint is previewed whenever nothing is pointed at, for as long as its animal is picked.
pub var hinted: Move? = none

// Once the match is over, there are only ways home to see in the scenes before its end.
live can_pick = not game.is_over or looking.at is not none

// A picked animal takes the story's place in the panel, and a finished match has to show its story.
tested claim if game.is_over and looking.at is none { @picked is none }

pub live offers = list_offers()

pub live preview: Forecast? = @offers.first_where(offer => {
  if @pointed is none { @hinted == offer.move } else { @pointed == :undo(offer.move) }
})

pub live shown_way = find_shown_way()

// Short undos come first, and dead ends last. Markers that share a spot are put on the same side as
// their prints.
fn list_offers() -> List<Forecast> {
  duel = game.duel else return []
  moves = person.choices.filter(move => move.animal == @picked)
  forecasts(duel.scene, moves).sorted_by(offer => {
    (offer.way is none, offer.move.prints.size, offer.move.from, layout.eastness(offer.move.prints))
  })
}

fn find_shown_way() -> List<Move> {
  if @preview is some(offer) { return [offer.move] + (offer.way else []) }
  scene = looking.shown_scene else return []
  animal = if @pointed is some(:animal(hovered)) { hovered } else { @picked else return [] }
  ways.way_home(scene, animal) else []
}

pub fn pick(animal: Animal?) {
  @picked = if @can_pick { animal } else { none }
  @pointed = none
  if @hinted?.animal != @picked { @hinted = none }
}

pub fn show_hint(move: Move) {
  pick(move.animal)
  @hinted = move
  presses.note(:hint_shown)
}

pub fn point_to(target: Target?) { @pointed = target }

pub fn hover(pointer: PointerEvent, target: Target?) {
  point_to(
    if target is some(:undo(_)) and not presses.may_preview(pointer) { none } else { target }
  )
}

pub fn target_at(at: Point) -> Target? {
  if not @can_pick { return none }
  targets.target_at(at, try looking.shown_scene, @offers.map(offer => offer.move))
}

// With nothing hovering, a first tap on a marker shows the undo and a second makes it.
pub fn press(target: Target?) {
  match target {
    some(:undo(move)) => if @preview?.move == move { person.undo(move) } else { @pointed = target }
    some(:animal(animal)) => pick(animal)
    none => pick(none)
  }
}

// An animal stays picked from one past scene to the next, to show what became of its way.
task forget_when_the_scene_is_left {
  restart on game.duel, looking.at is none, @can_pick

  pick(none)
}
