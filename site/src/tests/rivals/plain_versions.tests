// Slow, plain versions of the Cub and the Tracker, which know only the words on the page.
import random
import ../../night/snowfield
import ../../rules/animals { Animal, Side }
import ../../rules/backward { before }
import ../../rules/duel { Duel }
import ../../rules/readings { undos }
import ../../rules/scene { Move, Scene }
import ../../search/forecast { forecasts }
import ../../search/opponent { Skill }
import ../../views/words

fn first_best(moves: [Move], merit: fn(Move) -> Int) -> Move {
  merits = moves.map(move => merit(move))
  moves[merits.find_where(it => it == merits.max()) else panic("there's an undo")]
}

fn plain_cub(scene: Scene, side: Side) -> Move {
  first_best(undos(scene, side), move => {
    outlook = words.outlook(forecasts(scene, [move])[0])
    is_a_win = outlook == "home" and scene.home_count(side) == 2
    100 * Int(is_a_win) + 10 * Int(outlook != "dead end") + move.prints.size
  })
}

fn shown_cost(scene: Scene, animal: Animal) -> Int {
  match words.standing(scene, animal) {
    "home" => -1
    "cut off" => 12
    "caught" => {
      var brought_back = copy scene
      brought_back.put(animal, scene.place(animal).spot)
      min(shown_cost(brought_back, animal) + 5, 12)
    }
    to_go => to_go.strip_suffix(" to go")?.to_int() else panic("it's a count")
  }
}

fn shown_work(scene: Scene, side: Side) -> Int {
  costs = side.animals().map(animal => shown_cost(scene, animal)).sorted()
  8 * (costs[0] + costs[1] + costs[2]) + costs[3]
}

// What a scene is worth to the side that has just moved, if the other makes its best reply.
fn worth(scene: Scene, side: Side, has_reply: Bool) -> Int {
  rival = side.rival()
  if scene.home_count(side) == 3 { return 10_000 }
  lead = shown_work(scene, rival) - shown_work(scene, side)
  if not has_reply { return lead }
  replies = undos(scene, rival).map(reply => worth(before(scene, reply), rival, false))
  if replies.max() is some(best) { return -best }
  if not undos(scene, side).is_empty() { return lead }
  5_000 * (scene.home_count(side) - scene.home_count(rival)).clamp(-1, 1)
}

// A tie goes to the undo that looked best before the reply, and then to the first.
fn plain_tracker(scene: Scene, side: Side) -> Move {
  moves = undos(scene, side)
  favorite = first_best(moves, move => worth(before(scene, move), side, false))
  first_best([favorite] + moves, move => worth(before(scene, move), side, true))
}

test "all through a match, the Cub and the Tracker choose as the page's words would have them" {
  set_time_limit(120s)
  skill = each(Skill.cub, Skill.tracker)
  number = each(1, 2, 30, 39, 148, 178, 272, 549)
  var played = Duel(snowfield.opening(number)), rng = random.new(number)
  while rng.choice(played.choices()) is some(stray) {
    (scene, side) = (copy played.scene, played.turn)
    expected = if skill == :cub { plain_cub(scene, side) } else { plain_tracker(scene, side) }
    expect opponent.choose(scene, side, skill.turns_ahead) == expected
    expect played.undo(if rng.chance(0.5) { expected } else { stray })
  }
}
