// A person's turn.
import ../rules/scene { Move }
import ../search/opponent { Hint }
import ./game
import ./looking
import ./sounds

// The undos that a person may make now.
pub live choices: List<Move> = if game.at_rest is some(contest)
    and not contest.is_computers_turn()
    and looking.at is none {
  contest.duel.choices()
} else {
  []
}

pub fn undo(move: Move) {
  sounds.wake()
  if @choices.has(move) { game.undo_by_hand(move) }
}

// Counts a hint, or returns false if it mustn't be shown.
pub fn accept_hint(hint: Hint) -> Bool { @choices.has(hint.move) and game.accept_hint(hint) }
