// A match, and who plays Silver in it. It only goes forward through these methods, so no handler
// can choose an undo for the computer, or have it judge some other scene.
import ../rules/duel { Duel }
import ../rules/scene { Move, Scene }
import ../search/opponent { Reply, Skill }

// With no rival, two people share the screen.
pub type Contest { pub readonly duel: Duel, rival: Skill? }
  claim every method { is_fair_step(old self, self) }

// On the computer's turn, all that can happen is the undo that it picks from the present scene.
spec fn is_fair_step(was: Contest, now: Contest) -> Bool {
  now.rival == was.rival
    and if was.rival is some(skill) and was.duel.turn == :silver and now.duel != was.duel {
      opponent.choose(was.duel.scene, :silver, skill.turns_ahead) is some(move)
        and now.duel.undone == [move] + was.duel.undone
    }
}

// Saved undos are made again, as far as the first that breaks the rules. The latest is listed
// first.
pub fn Contest.resume(opening: Scene, rival: Skill?, saved: [Move]) -> Contest {
  spec dropped = saved.size - result.duel.undone.size
  claim result.duel.opening == opening and result.rival == rival
  claim dropped >= 0 and result.duel.undone == saved[dropped..]
  claim if dropped > 0 { not result.duel.allows(saved[dropped - 1]) }

  var resumed = Duel(opening)
  for at, move in reverse saved {
    invariant resumed.opening == opening and resumed.undone == saved[at..]

    if not resumed.undo(move) { break }
  }

  Contest { duel: resumed, rival }
}

pub fn Contest.is_computers_turn(self) -> Bool { @rival is not none and @duel.turn == :silver }

// Returns false if the undo is refused.
pub fn Contest.undo_by_hand(edit self, move: Move) -> Bool {
  claim result == ((old @duel).allows(move) and (@rival is none or move.animal.side == :russet))
  claim if result { @duel.undone == [move] + old @duel.undone } else { identical(self, old self) }

  not @is_computers_turn() and @duel.undo(move)
}

// Returns false if the reply was worked out for another scene or skill, or comes out of turn.
pub fn Contest.accept(edit self, reply: Reply) -> Bool {
  spec is_for_this_scene = reply.scene == old @duel.scene and (old @rival) == reply.skill
  claim result == (is_for_this_scene and (old @duel).allows(reply.move))
  claim if result {
    @duel.undone == [reply.move] + old @duel.undone
  } else {
    identical(self, old self)
  }

  reply.scene == @duel.scene and @rival == reply.skill and @duel.undo(reply.move)
}
