// A match, and who plays Silver in it. It only changes through these methods, so no handler can
// choose an undo for the computer, or have it judge some other scene.
import json { Json }
import ../rules/duel { Duel }
import ../rules/scene { Move, Scene }
import ../search/opponent { Hint, Reply, Skill }

// What the players own up to at the end. `is_hinted` says that a hint has been shown since the
// latest undo or take-back.
pub data Assists { take_backs: Size = 0, hints: Size = 0, is_hinted: Bool = false }
Assists is Json

pub fn Assists.with_hint(self) -> Assists {
  if @is_hinted { self } else { Assists { ..self, hints: @hints + 1, is_hinted: true } }
}

// With no rival, two people share the screen.
pub type Contest { pub readonly duel: Duel, pub readonly assists: Assists, rival: Skill? }
  claim every method {
    is_fair_step(old self, self) and is_owned_up_to(old self, self)
  }

// On the computer's turn, all that can happen is the undo that it picks from the present scene, or
// a return to an earlier turn of Russet's.
spec fn is_fair_step(was: Contest, now: Contest) -> Bool {
  now.rival == was.rival
    and if was.rival is some(skill) and was.duel.turn == :silver and now.duel != was.duel {
      dropped = was.duel.undone.size - now.duel.undone.size
      if dropped > 0 {
        now.duel.undone == was.duel.undone[dropped..] and now.duel.turn == :russet
      } else {
        opponent.choose(was.duel.scene, :silver, skill.turns_ahead) is some(move)
          and now.duel.undone == [move] + was.duel.undone
      }
    }
}

// Each step that shortens the story counts as one take-back, and no other does. A step that changes
// the match counts no hint and lets the next one count, and none lowers the count.
spec fn is_owned_up_to(was: Contest, now: Contest) -> Bool {
  is_shorter = now.duel.undone.size < was.duel.undone.size
  now.assists.take_backs == was.assists.take_backs + Int(is_shorter)
    and now.assists.hints >= was.assists.hints
    and if now.duel != was.duel {
      now.assists.hints == was.assists.hints and not now.assists.is_hinted
    }
}

// Saved undos are made again, as far as the first that breaks the rules. The latest is listed
// first.
pub fn Contest.resume(opening: Scene, rival: Skill?, saved: [Move], assists: Assists) -> Contest {
  spec dropped = saved.size - result.duel.undone.size
  claim result.duel.opening == opening and result.rival == rival and result.assists == assists
  claim dropped >= 0 and result.duel.undone == saved[dropped..]
  claim if dropped > 0 { not result.duel.allows(saved[dropped - 1]) }

  var resumed = Duel(opening)
  for at, move in reverse saved {
    invariant resumed.opening == opening and resumed.undone == saved[at..]

    if not resumed.undo(move) { break }
  }

  Contest { duel: resumed, assists, rival }
}

pub fn Contest.is_computers_turn(self) -> Bool { @rival is not none and @duel.turn == :silver }

// Returns false if the undo is refused.
pub fn Contest.undo_by_hand(edit self, move: Move) -> Bool {
  claim result == ((old @duel).allows(move) and (@rival is none or move.animal.side == :russet))
  claim if result { @duel.undone == [move] + old @duel.undone } else { identical(self, old self) }

  if @is_computers_turn() or not @duel.undo(move) { return false }
  @assists.is_hinted = false
  true
}

// Returns false if the reply was worked out for another scene or skill, or comes out of turn.
pub fn Contest.accept(edit self, reply: Reply) -> Bool {
  spec is_for_this_scene = reply.scene == old @duel.scene and (old @rival) == reply.skill
  claim result == (is_for_this_scene and (old @duel).allows(reply.move))
  claim if result {
    @duel.undone == [reply.move] + old @duel.undone
  } else {
    identical(self, old self)
  }

  if reply.scene != @duel.scene or @rival != reply.skill { return false }
  if not @duel.undo(reply.move) { return false }
  @assists.is_hinted = false
  true
}

// Counts a hint that's about to be shown. Returns false if it was worked out for another scene, or
// isn't an undo that a person could make now.
pub fn Contest.accept_hint(edit self, hint: Hint) -> Bool {
  spec is_for_a_person = (old @rival) is none or hint.move.animal.side == :russet
  claim result == (hint.scene == @duel.scene and @duel.allows(hint.move) and is_for_a_person)
  claim @duel == old @duel
  claim if result {
    @assists.is_hinted and @assists.hints == old @assists.hints + Int(not old @assists.is_hinted)
  } else {
    identical(self, old self)
  }

  if hint.scene != @duel.scene or @is_computers_turn() { return false }
  if not @duel.choices().has(hint.move) { return false }
  @assists = @assists.with_hint()
  true
}

// The tab that showed this hint has accepted it already.
pub fn Contest.count_another_tabs_hint(edit self) {
  claim @duel == old @duel
  claim @assists.is_hinted
    and @assists.hints == old @assists.hints + Int(not old @assists.is_hinted)

  @assists = @assists.with_hint()
}

pub fn Contest.is_by_hand(self, move: Move) -> Bool {
  @rival is none or move.animal.side == :russet
}

// Where in the story a person's latest undo is.
pub fn Contest.latest_by_hand(self) -> Int? {
  spec computers = if result is some(at) { @duel.undone[..at] } else { @duel.undone[..] }
  claim if result is some(at) { @rival is none or @duel.undone[at].animal.side == :russet }
  claim every move in computers { @rival is not none and move.animal.side == :silver }

  @duel.undone.find_where(move => @is_by_hand(move))
}

// Returns to just before the undo that's at this place in the story, or returns false if no person
// made one there.
pub fn Contest.take_back(edit self, at: Int) -> Bool {
  spec story = old @duel.undone
  claim result == (0 <= at < story.size and (@rival is none or story[at].animal.side == :russet))
  claim if result { @duel.undone == story[at + 1..] } else { identical(self, old self) }
  claim @duel.opening == old @duel.opening

  // It's then the turn of the person who made that undo, and they could make it again.
  claim if result { @duel.allows(story[at]) and not @is_computers_turn() }

  move = @duel.undone.get(at) else return false
  if not @is_by_hand(move) { return false }
  for _ in 0..=at { @duel.take_back() }

  @assists.take_backs += 1
  @assists.is_hinted = false
  true
}
