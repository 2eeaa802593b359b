// The match that's being played.
import worker
import ../night/snowfield
import ../picture/poses { Motion }
import ../rules/duel { Duel }
import ../rules/scene { Move }
import ./timing

// This is none while a field is being made.
pub var duel: Duel? = none

// An undo takes effect at once, and the match then waits while it's shown.
pub var rewinding: Motion? = none

// The undos that a person may make now.
pub live choices: List<Move> = if @duel is some(duel) and @rewinding is none {
  duel.choices()
} else {
  []
}

task open_field {
  opening = await worker.run(() => snowfield.opening(1)) else snowfield.opening(1)
  @duel = Duel(opening)
}

pub fn undo(move: Move) {
  if @choices.has(move) { apply(move) }
}

fn apply(move: Move) {
  if edit @duel is some(duel) and duel.undo(move) { @rewinding = Motion { move, progress: 1.0 } }
}

task show_undo {
  run while @rewinding is not none

  move = @rewinding?.move else return
  await timing.animate(move, share => @rewinding = Motion { move, progress: 1.0 - share })
  @rewinding = none
}
