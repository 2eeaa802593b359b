// One line that says whose turn it is, or how the match ended.
import ../rules/duel { Duel }
import ../rules/reckoning { Outcome }
import ../state/computer
import ../state/game
import ../state/hinting
import ../state/looking
import ../state/picking
import ../state/replaying
import ../state/rewinding

// A press on an undo begins by previewing it. If that changed this line's height, the list would
// move from under the press, so there's always room for the words both with a preview and without.
pub view Status(duel: Duel) {
  has_preview = picking.preview is not none

  <div class="status-line" data-room-for={headline(duel, not has_preview)}>
    <p class="headline" role="status">{headline(duel, has_preview)}</p>
  </div>
}

fn headline(duel: Duel, has_preview: Bool) -> Text {
  if replaying.showing is some(showing) {
    if replaying.scene == duel.opening { return "Dawn: the opening scene, print for print." }
    return "{showing.played} of {showing.story.moves.size} moves played."
  }

  if looking.at is some(at) { return "Undo {duel.undone.size - at} of {duel.undone.size}" }
  if rewinding.motion?.move is some(move) {
    victim = move.victim else return "{move.animal.title} walks back…"
    return "{move.animal.title} undoes a pounce. {victim.title} is back!"
  }

  if replaying.reckoning is some(reckoning) { return verdict(reckoning.outcome) }
  if game.is_over { return "Checking what really happened…" }
  if hinting.ask.running { return "{whose_turn(duel)} Working out a hint…" }
  if duel.undone.first()?.animal.side == duel.turn {
    return "{duel.turn.rival().title} has no undo. {whose_turn(duel)}"
  }

  if computer.has_the_turn {
    whose_turn(duel)
  } else {
    "{whose_turn(duel)} {next_step(has_preview)}"
  }
}

fn whose_turn(duel: Duel) -> Text {
  if computer.has_the_turn { return "Silver is reading the tracks…" }
  if game.setup.rival is none { "{duel.turn.title}'s turn." } else { "Your turn." }
}

fn next_step(has_preview: Bool) -> Str {
  if picking.offers.is_empty() { return "Pick a ringed animal." }
  if has_preview { "Press that marker to go." } else { "Choose where it came from." }
}

fn verdict(outcome: Outcome) -> Text {
  match outcome {
    :won(side) => "{side.title} wins, with three animals home."
    :ahead(side) => "The trails ran out. {side.title} wins, with more home."
    :truer(side) => "The trails ran out. {side.title} wins, with the truer story."
    :drawn => "The trails ran out, and it's a draw."
  }
}
