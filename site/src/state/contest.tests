import json
import random
import ../night/snowfield
import ../rules/animals { Side }

// The first field, once Russet has made an undo.
fn silver_to_move(rival: Skill?) -> Contest {
  var contest = Contest.resume(snowfield.opening(1), rival, [], Assists {})
  expect contest.undo_by_hand(contest.duel.choices()[0])
  contest
}

fn reply_to(scene: Scene, skill: Skill) -> Reply {
  opponent.reply(scene, skill) else panic("Silver has an undo")
}

test "a person moves for Silver only when no computer does" {
  rival = each(none, some(Skill.cub))
  var contest = silver_to_move(rival)
  expect contest.undo_by_hand(contest.duel.choices()[0]) == (rival is none)
}

test "a reply is only good for its own scene and skill, and only once" {
  var contest = silver_to_move(:cub)
  expect not contest.accept(reply_to(contest.duel.opening, :cub))
  expect not contest.accept(reply_to(contest.duel.scene, :tracker))

  reply = reply_to(contest.duel.scene, :cub)
  expect contest.accept(reply)
  expect not contest.accept(reply)
}

test "a match that's saved at any point resumes just as it was" {
  number = each(1, 2, 3)
  var played = Duel(snowfield.opening(number)), rng = random.new(number)
  while rng.choice(played.choices()) is some(move) {
    expect played.undo(move)
    saved = json.decode<List<Move>>(json.encode(played.undone))
    expect Contest.resume(played.opening, :cub, saved, Assists {}).duel == played
  }
}

test "saved undos are dropped from the first that breaks the rules" {
  played = silver_to_move(none).duel
  (first, second) = (played.undone[0], played.choices()[0])
  expect Contest.resume(played.opening, none, [second, first, first], Assists {}).duel == played
}

test "a take-back from any point of a match returns to just how it was before a person's undo" {
  rival = each(none, some(Skill.cub))
  number = each(1, 10, 125)
  var contest = Contest.resume(snowfield.opening(number), rival, [], Assists {})
  var past = List<Duel>(), rng = random.new(number)
  expect contest.latest_by_hand() is none and not contest.take_back(0)
  while rng.choice(contest.duel.choices()) is some(move) {
    past.insert(0, contest.duel)
    if contest.is_computers_turn() {
      expect contest.accept(reply_to(contest.duel.scene, :cub))
    } else {
      expect contest.undo_by_hand(move)
    }

    for at, then in past {
      var trial = copy contest
      if rival is none or then.turn == :russet {
        expect trial.take_back(at) and trial.duel == then and trial.assists.take_backs == 1
      } else {
        expect not trial.take_back(at) and trial == contest
      }
    }
  }
}

test "an answer to an undo that was taken back is refused" {
  var contest = silver_to_move(:cub)
  reply = reply_to(contest.duel.scene, :cub)
  expect contest.take_back(0) and not contest.accept(reply)
  expect contest.undo_by_hand(contest.duel.choices()[1]) and not contest.accept(reply)
}

fn hint_for(scene: Scene, side: Side) -> Hint {
  opponent.hint(scene, side) else panic("that side has an undo")
}

test "a hint is only for the present scene, and for a person whose turn it is" {
  set_time_limit(120s)
  rival = each(none, some(Skill.cub))
  var contest = silver_to_move(rival)
  expect not contest.accept_hint(hint_for(contest.duel.opening, :silver))
  expect not contest.accept_hint(hint_for(contest.duel.scene, :russet))
  expect contest.assists == Assists {}
  expect contest.accept_hint(hint_for(contest.duel.scene, :silver)) == (rival is none)
}

test "a hint counts once, until the next undo or take-back" {
  set_time_limit(120s)
  var contest = Contest.resume(snowfield.opening(1), none, [], Assists {})
  first = hint_for(contest.duel.scene, :russet)
  expect contest.accept_hint(first) and contest.accept_hint(first) and contest.assists.hints == 1
  expect contest.undo_by_hand(first.move)
  expect contest.accept_hint(hint_for(contest.duel.scene, :silver)) and contest.assists.hints == 2
  expect contest.take_back(0) and contest.accept_hint(first)
  expect contest.assists == Assists { take_backs: 1, hints: 3, is_hinted: true }
}
