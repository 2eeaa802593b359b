// A match, in which two sides take turns to undo a move.
import ./animals { Animal, Side }
import ./backward { before, can_undo }
import ./forward { after }
import ./grid { Print }
import ./readings { has_an_undo, undos }
import ./scene { Move, Scene }
import ./story { Story, leads_to }

pub const homes_to_win = 3

// How play stopped. All but `won` are for when the tracks run out before anyone has three home. A
// duel can't see what really happened, so it takes a reckoning to settle one that's `level`.
pub type Finish = won(Side) | ahead(Side) | level

// The moves that have been undone are kept in the order of the story, so the latest undo is first.
pub type Duel {
  pub readonly opening: Scene,
  pub readonly scene: Scene,
  pub readonly undone: List<Move>,
  pub readonly turn: Side,
}
  // At every point in a match, the story so far replays exactly to the opening scene.
  claim leads_to(@scene, @undone, @opening)
  // A footprint has been erased once if it has gone since the opening, and otherwise never.
  claim every print: Print {
    times_erased(@undone, print) == Int(@opening.has(print)) - Int(@scene.has(print))
  }
  // The same goes for the mark of a pounce.
  claim every hare: Animal {
    times_restored(@undone, hare)
      == Int(@opening.place(hare).is_caught) - Int(@scene.place(hare).is_caught)
  }
  // The side that's due has the turn if it has an undo, and otherwise it waits.
  claim (@turn == side_due(@undone)) == has_an_undo(@scene, side_due(@undone))
  // Every undo was allowed when it was made, so a match can go back to any point.
  claim were_allowed(@scene, @undone)

spec fn were_allowed(scene: Scene, undone: [Move]) -> Bool {
  latest = undone.first() else return true
  then = after(scene, latest)
  due = side_due(undone[1..])
  (every side: Side { then.home_count(side) < 3 })
    and (latest.animal.side == due) == has_an_undo(then, due)
    and can_undo(then, latest)
    and were_allowed(then, undone[1..])
}

// Russet goes first, and after an undo it's the other side that's due.
spec fn side_due(undone: [Move]) -> Side {
  if undone.first()?.animal.side == :russet { :silver } else { :russet }
}

spec fn times_erased(moves: [Move], print: Print) -> Int {
  moves.sum(move => move.prints.count(other => other == print))
}

spec fn times_restored(moves: [Move], hare: Animal) -> Int {
  moves.count(move => move.victim == hare)
}

pub proof fn nothing_is_erased_twice(duel: Duel, print: Print, hare: Animal) {
  claim times_erased(duel.undone, print) <= 1
  claim times_restored(duel.undone, hare) <= 1
}

pub fn Duel.new(opening: Scene) -> Duel {
  claim result.opening == opening and result.undone.is_empty()

  Duel { opening, scene: opening, undone: [], turn: next_to_move(opening, :russet) }
}

// A side that has nothing to undo waits.
fn next_to_move(scene: Scene, due: Side) -> Side {
  if undos(scene, due).is_empty() { due.rival() } else { due }
}

pub fn Duel.finish(self) -> Finish? {
  claim (result is some(:won(_))) == any side: Side { @scene.home_count(side) >= 3 }
  claim if result is some(:won(side)) { @scene.home_count(side) >= 3 }

  // Otherwise it ends only when neither side has an undo, and then the score decides.
  spec has_run_out = every side: Side {
    @scene.home_count(side) < 3 and not has_an_undo(@scene, side)
  }

  spec russet_homes = @scene.home_count(:russet)
  spec silver_homes = @scene.home_count(:silver)
  claim (result == :ahead(:russet)) == (has_run_out and russet_homes > silver_homes)
  claim (result == :ahead(:silver)) == (has_run_out and silver_homes > russet_homes)
  claim (result == :level) == (has_run_out and russet_homes == silver_homes)

  // A match never hangs with nothing to choose, and never goes on once it has finished.
  claim (result is none) == any move: Move { @allows(move) }

  for side in Side.all {
    if @scene.home_count(side) >= homes_to_win { return :won(side) }
  }

  if not undos(@scene, @turn).is_empty() { return none }
  lead = @scene.home_count(:russet) - @scene.home_count(:silver)
  if lead == 0 {
    :level
  } else {
    :ahead(if lead > 0 { :russet } else { :silver })
  }
}

// Whether the rules let this undo be made now.
pub spec fn Duel.allows(self, move: Move) -> Bool {
  is_open = every side: Side { @scene.home_count(side) < 3 }
  is_open and move.animal.side == @turn and can_undo(@scene, move)
}

pub fn Duel.choices(self) -> List<Move> {
  claim every move: Move { result.has(move) == @allows(move) }

  if @finish() is none { undos(@scene, @turn) } else { [] }
}

// Returns false if the undo is refused.
pub fn Duel.undo(edit self, move: Move) -> Bool {
  claim result == (old self).allows(move)
  claim if result { @undone == [move] + old @undone } else { identical(self, old self) }
  claim @opening == old @opening

  // Nobody gets a second turn in a row while the rival has an undo, or scores for the rival.
  spec rival = move.animal.side.rival()
  claim if result and has_an_undo(@scene, rival) { @turn == rival }
  claim @scene.home_count(rival) == old @scene.home_count(rival)

  if Side.all.any(side => @scene.home_count(side) >= homes_to_win) { return false }
  if move.animal.side != @turn or not can_undo(@scene, move) { return false }
  proof backward.an_undo_matches_a_legal_move(@scene, move)
  prove every print: Print {
    move.prints.count(other => other == print)
      == Int(@scene.has(print)) - Int(before(@scene, move).has(print))
  } by {
    backward.an_undo_erases_just_its_prints(@scene, move, print)
  }

  @scene = before(@scene, move)
  @undone.insert(0, move)
  @turn = next_to_move(@scene, @turn.rival())
  true
}

// Drops the latest undo, by making its move forward again.
pub fn Duel.take_back(edit self) {
  require not @undone.is_empty()
  claim @opening == old @opening and @undone == (old @undone)[1..]
  claim @allows((old @undone)[0])

  move = @undone.remove(0)
  @scene = after(@scene, move)
  @turn = move.animal.side
}

// So a match that's taken back is exactly as it was when it last had those undos.
pub proof fn the_undos_decide_the_match(one: Duel, other: Duel) {
  require one.opening == other.opening and one.undone == other.undone
  claim one.scene == other.scene and one.turn == other.turn

  story.a_story_has_one_start(one.scene, other.scene, one.undone, one.opening)
}

pub fn Duel.story(self) -> Story {
  claim leads_to(result.start, result.moves, @opening)
  claim result.start == @scene and result.moves == @undone

  Story { start: @scene, moves: @undone }
}
