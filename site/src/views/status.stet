// One line that says whose turn it is, or how the match ended.
import ../rules/duel { Duel, Outcome }
import ../state/game
import ../state/hinting
import ../state/picking
import ../state/replaying

pub view Status(duel: Duel) {
  <p class="headline" role="status">{headline(duel)}</p>
}

fn headline(duel: Duel) -> Text {
  if replaying.showing is some(showing) {
    if replaying.scene == duel.opening { return "Dawn: the opening scene, print for print." }
    return "{showing.played} of {showing.story.moves.size} moves played."
  }

  if game.looking_at is some(at) { return "Undo {duel.undone.size - at} of {duel.undone.size}" }
  if game.rewinding?.move is some(move) {
    victim = move.victim else return "{move.animal.title} walks back…"
    return "{move.animal.title} undoes a pounce. {victim.title} is back!"
  }

  if replaying.reckoning is some(reckoning) { return verdict(reckoning.outcome) }
  if game.outcome is not none { return "Checking what really happened…" }
  if hinting.ask.running { return "{whose_turn(duel)} Working out a hint…" }
  if duel.undone.first()?.animal.side == duel.turn {
    return "{duel.turn.rival().title} has no undo. {whose_turn(duel)}"
  }

  if game.is_computers_turn { whose_turn(duel) } else { "{whose_turn(duel)} {next_step()}" }
}

fn whose_turn(duel: Duel) -> Text {
  if game.is_computers_turn { return "Silver is reading the tracks…" }
  if game.setup.rival is none { "{duel.turn.title}'s turn." } else { "Your turn." }
}

fn next_step() -> Str {
  if picking.preview is not none { return "Press that marker to go." }
  if picking.offers.is_empty() { "Pick a ringed animal." } else { "Choose where it came from." }
}

fn verdict(outcome: Outcome) -> Text {
  match outcome {
    :won(side) => "{side.title} wins, with three animals home."
    :ahead(side) => "The trails ran out. {side.title} wins, with more home."
    :truer(side) => "The trails ran out. {side.title} wins, with the truer story."
    :drawn => "The trails ran out, and it's a draw."
  }
}
