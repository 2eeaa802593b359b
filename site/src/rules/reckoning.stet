// How well a finished match read the snow, which settles one that would have been a draw.
import ./animals { Side }
import ./duel { Duel, Finish }
import ./scene { Move }
import ./story { Story, leads_to, replay }

// A match's result. A level finish goes to the side that's `truer`, or else is `drawn`.
pub type Outcome = won(Side) | ahead(Side) | truer(Side) | drawn

pub type Reckoning { pub readonly true_undos: List<Move>, pub readonly outcome: Outcome }

pub fn Reckoning.count(self, side: Side) -> Int { count_of(@true_undos, side) }

fn count_of(undos: [Move], side: Side) -> Int { undos.count(move => move.animal.side == side) }

// Whether the animal made just this move, at any point of the night.
spec fn really_happened(undo: Move, night: Story) -> Bool {
  any real in night.moves {
    real.animal == undo.animal
      and real.from == undo.from
      and if undo.victim is none {
        real.victim is none and real.to == undo.to and real.prints == undo.prints
      } else {
        real.victim == undo.victim
      }
  }
}

spec fn true_undos_of(side: Side, duel: Duel, night: Story) -> Int {
  duel.undone.count(undo => undo.animal.side == side and really_happened(undo, night))
}

// This is none until the match is over, or if the night isn't one that left its tracks.
pub fn reckon(duel: Duel, night: Story) -> Reckoning? {
  claim (result is not none)
    == (duel.finish() is not none and leads_to(night.start, night.moves, duel.opening))

  claim if result is some(found) {
    every move: Move {
      found.true_undos.has(move) == (duel.undone.has(move) and really_happened(move, night))
    }
  }

  spec russet = true_undos_of(:russet, duel, night)
  spec silver = true_undos_of(:silver, duel, night)
  spec is_level = duel.finish() == :level
  claim if result is some(found) {
    found.count(:russet) == russet and found.count(:silver) == silver
  }

  claim if result is some(found) {
    (found.outcome == :truer(:russet)) == (is_level and russet > silver)
      and (found.outcome == :truer(:silver)) == (is_level and silver > russet)
      and (found.outcome == :drawn) == (is_level and russet == silver)
  }

  // No other result changes, so nobody loses to a side that has fewer animals home.
  claim if result is some(found) {
    every side: Side {
      (found.outcome == :won(side)) == (duel.finish() == :won(side))
        and (found.outcome == :ahead(side)) == (duel.finish() == :ahead(side))
    }
  }

  claim if result?.outcome is some(:truer(side)) {
    duel.scene.home_count(side) == duel.scene.home_count(side.rival())
  }

  finish = try duel.finish()
  if replay(night.start, night.moves) != duel.opening { return none }

  // Both stories end in the same scene, so they agree on where each hare was caught.
  prove every undo in duel.undone { night.moves.has(undo) == really_happened(undo, night) } by {
    a_true_undo_equals_a_real_move(duel, night, undo)
  }

  true_undos = duel.undone.filter(move => night.moves.has(move))
  lead = count_of(true_undos, :russet) - count_of(true_undos, :silver)
  Reckoning { true_undos, outcome: settle(finish, lead) }
}

// The lead is Russet's, in true undos.
fn settle(finish: Finish, lead: Int) -> Outcome {
  match finish {
    :won(side) => :won(side)
    :ahead(side) => :ahead(side)
    :level if lead == 0 => :drawn
    :level => :truer(if lead > 0 { :russet } else { :silver })
  }
}

proof fn a_true_undo_equals_a_real_move(duel: Duel, night: Story, undo: Move) {
  require duel.undone.has(undo) and leads_to(night.start, night.moves, duel.opening)
  claim night.moves.has(undo) == really_happened(undo, night)

  story.pounces_leave_their_marks(duel.scene, duel.undone, duel.opening)
  story.pounces_leave_their_marks(night.start, night.moves, duel.opening)
}
