// A story is a scene, and the moves that were made from it.
import ./forward { after, is_legal }
import ./animals { Animal }
import ./scene { Move, Place, Scene }

pub data Story { start: Scene, moves: List<Move> = [] }

// Whether each move is legal in its turn, and together they lead from `start` to exactly `end`.
pub spec fn leads_to(start: Scene, moves: [Move], end: Scene) -> Bool {
  first = moves.first() else return start == end
  is_legal(start, first) and leads_to(after(start, first), moves[1..], end)
}

pub proof fn a_story_has_one_start(one: Scene, other: Scene, moves: [Move], end: Scene) {
  require leads_to(one, moves, end) and leads_to(other, moves, end)
  claim one == other

  if moves.first() is some(first) {
    a_story_has_one_start(after(one, first), after(other, first), moves[1..], end)
  }
}

// A pounce leaves no prints, and a hare that's caught lies under its mark to the end.
pub proof fn pounces_leave_their_marks(start: Scene, moves: [Move], end: Scene) {
  require leads_to(start, moves, end)
  claim every hare: Animal {
    if start.place(hare).is_caught { end.place(hare) == start.place(hare) }
  }

  claim every move in moves {
    if move.victim is some(hare) {
      move.prints.is_empty() and end.place(hare) == Place { spot: move.to, is_caught: true }
    }
  }

  if moves.first() is some(first) {
    pounces_leave_their_marks(after(start, first), moves[1..], end)
  }
}

// Plays moves by the forward rules. This is none if one of them isn't legal.
pub fn replay(start: Scene, moves: [Move]) -> Scene? {
  claim every end: Scene { (result == end) == leads_to(start, moves, end) }

  first = moves.first() else return start
  if is_legal(start, first) { replay(after(start, first), moves[1..]) } else { none }
}
