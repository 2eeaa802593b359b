// How well a finished match read the snow, which settles one that would have been a draw.
import ./animals { Side }
import ./duel { Duel, Outcome }
import ./scene { Move }
import ./story { Story, leads_to, replay }

pub type Reckoning { pub readonly true_undos: List<Move>, pub readonly outcome: Outcome }

pub fn Reckoning.count(self, side: Side) -> Int {
  @true_undos.count(move => move.animal.side == side)
}

// This is none until the match is over, or if the night isn't one that left its tracks.
pub fn reckon(duel: Duel, night: Story) -> Reckoning? {
  by_homes = try duel.outcome()
  if replay(night.start, night.moves) != duel.opening { return none }

  true_undos = duel.undone.filter(move => night.moves.has(move))
  var reckoning = Reckoning { true_undos, outcome: by_homes }
  lead = reckoning.count(:russet) - reckoning.count(:silver)
  if by_homes == :drawn and lead != 0 {
    reckoning.outcome = :truer(if lead > 0 { :russet } else { :silver })
  }

  reckoning
}
