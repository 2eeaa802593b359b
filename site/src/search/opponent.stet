// The computer's player. It's given a scene and nothing else, so it knows just what a person sees.
import ../rules/animals { Animal, Side }
import ../rules/backward { before, can_undo }
import ../rules/duel { homes_to_win }
import ../rules/readings { has_an_undo, undos }
import ../rules/scene { Move, Scene }
import ./tally { Tally }
import ./ways { leads_home, way_home }

pub table Skill | title: Str | turns_ahead: Int {
  cub           | "Cub"      | 0
  tracker       | "Tracker"  | 2
  elder         | "Elder"    | 8
}

// A search stops after judging this many scenes. A count, unlike a clock, is the same on any
// device.
const patience = 5_000

// These are counted in undos.
const cut_off_cost = 12
const caught_cost = 5

const winning_score = 10_000
const beyond_any_score = 2 * winning_score

// The computer's undo as Silver, with all that it was worked out from. No other module can make
// one.
pub type Reply { pub readonly scene: Scene, pub readonly skill: Skill, pub readonly move: Move }
  claim choose(@scene, :silver, @skill.turns_ahead) == @move

pub fn reply(scene: Scene, skill: Skill) -> Reply? {
  claim (result is none) == not has_an_undo(scene, :silver)
  claim if result is some(made) { made.scene == scene and made.skill == skill }

  Reply { scene, skill, move: try choose(scene, :silver, skill.turns_ahead) }
}

// The Elder's undo for either side, with the scene that it was worked out from. No other module can
// make one.
pub type Hint { pub readonly scene: Scene, pub readonly move: Move }
  claim choose(@scene, @move.animal.side, Skill.elder.turns_ahead) == @move

pub fn hint(scene: Scene, side: Side) -> Hint? {
  claim (result is none) == not has_an_undo(scene, side)
  claim if result is some(made) {
    made.scene == scene and made.move.animal.side == side and can_undo(scene, made.move)
  }

  Hint { scene, move: try choose(scene, side, Skill.elder.turns_ahead) }
}

spec fn is_dead_end(scene: Scene, move: Move) -> Bool {
  not any way: List<Move> { leads_home(before(scene, move), move.animal, way) }
}

pub fn choose(scene: Scene, side: Side, turns_ahead: Int) -> Move? uses nothing {
  claim if result is some(move) { move.animal.side == side and can_undo(scene, move) }
  claim (result is none) == not has_an_undo(scene, side)

  // No rival passes up a win.
  claim every other: Move {
    if other.animal.side == side
        and can_undo(scene, other)
        and before(scene, other).home_count(side) >= 3 {
      result is some(move) and before(scene, move).home_count(side) >= 3
    }
  }

  // The Cub only walks into a dead end if it has nothing else.
  claim if turns_ahead == 0 and result is some(move) and is_dead_end(scene, move) {
    every other: Move {
      if other.animal.side == side and can_undo(scene, other) { is_dead_end(scene, other) }
    }
  }

  moves = shortlist(scene, side)
  if turns_ahead == 0 { return moves.min_by(move => hunch(scene, move)) }

  var best = try moves.first(), search = Search {}
  counts = Tally(scene)
  for depth in 1..=turns_ahead { best = search.best_move(counts, moves, best, depth) }

  best
}

// A side that can win considers nothing else.
fn shortlist(scene: Scene, side: Side) -> List<Move> {
  claim every move in result { move.animal.side == side and can_undo(scene, move) }
  claim every other: Move {
    if other.animal.side == side and can_undo(scene, other) and not result.has(other) {
      every move in result { not is_dead_end(scene, move) }
    }
  }

  moves = undos(scene, side)
  wins = moves.filter(move => before(scene, move).home_count(side) >= homes_to_win)
  prove every move in moves {
    earlier = before(scene, move)
    earlier.home_count(side) == scene.home_count(side) + Int(leads_home(earlier, move.animal, []))
  } by {
    a_score_grows_only_by_the_mover(scene, side, move)
  }

  if wins.is_empty() { moves } else { wins }
}

proof fn a_score_grows_only_by_the_mover(scene: Scene, side: Side, move: Move) {
  require move.animal.side == side and can_undo(scene, move)

  spec earlier = before(scene, move)
  claim earlier.home_count(side) == scene.home_count(side) + Int(earlier.is_home(move.animal))
}

// Without looking ahead, it takes the longest walk that isn't a dead end.
fn hunch(scene: Scene, move: Move) -> (Bool, Int) {
  (way_home(before(scene, move), move.animal) is none, -move.prints.size)
}

type Search { judgments_left: Int = patience }

// The favorite is tried first, so that a search that's cut short can only improve on it.
fn Search.best_move(
  edit self,
  counts: Tally,
  moves: [Move],
  take favorite: Move,
  depth: Int,
) -> Move {
  claim result == favorite or moves.has(result)

  var best = favorite, best_score = -beyond_any_score
  for move in moves.sorted_by(other => other != favorite) {
    rival = move.animal.side.rival()
    earlier = counts.recount(before(counts.scene, move))
    score = -@score(earlier, rival, depth - 1, -beyond_any_score, -best_score)
    if @judgments_left <= 0 { break }
    if score > best_score {
      best = move
      best_score = score
    }
  }

  best
}

// What a scene is worth to the side whose turn it is, by alpha-beta search between two bounds.
fn Search.score(edit self, counts: Tally, side: Side, depth: Int, floor: Int, ceiling: Int) -> Int {
  scene = counts.scene

  // A loss that comes later is a little less bad.
  if scene.home_count(side.rival()) >= homes_to_win { return -winning_score - depth }
  if @judgments_left <= 0 { return floor }
  if depth == 0 {
    @judgments_left -= 1
    return work_left(counts, side.rival()) - work_left(counts, side)
  }

  moves = undos(scene, side)
  if moves.is_empty() {
    if undos(scene, side.rival()).is_empty() { return score_without_tracks(scene, side) }
    return -@score(counts, side.rival(), depth - 1, -ceiling, -floor)
  }

  var best = floor, latest = copy counts
  for move in moves.sorted_by(other => -other.prints.size) {
    // A leap leaves the same marks as the leap that was tried before it.
    similar = if move.victim is none { counts } else { latest }
    latest = similar.recount(before(scene, move))
    best = max(best, -@score(latest, side.rival(), depth - 1, -ceiling, -best))
    if best >= ceiling { break }
  }

  best
}

fn score_without_tracks(scene: Scene, side: Side) -> Int {
  (scene.home_count(side) - scene.home_count(side.rival())).clamp(-1, 1) * winning_score / 2
}

// The three nearest animals are what matter, but it's worth a little to have one to spare.
fn work_left(counts: Tally, side: Side) -> Int {
  costs = side.animals().map(animal => cost(counts, animal)).sorted()
  8 * costs[..homes_to_win].sum() + costs[homes_to_win]
}

fn cost(counts: Tally, animal: Animal) -> Int {
  // An animal that's home can't be cut off, which is worth an extra undo.
  if counts.scene.is_home(animal) { return -1 }
  to_go = counts.to_go(animal) else return cut_off_cost
  if counts.scene.place(animal).is_caught { min(to_go + caught_cost, cut_off_cost) } else { to_go }
}
