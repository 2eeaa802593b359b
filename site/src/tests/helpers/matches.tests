// Plays matches by the rules alone, with no page.
import random
import ../../night/snowfield
import ../../rules/animals { Animal }
import ../../rules/duel { Duel }
import ../../rules/scene { Move }
import ../../search/opponent { Skill }
import ../../views/words

pub fn find_undo(played: Duel, animal: Animal, route: Str) -> Move {
  played.choices().first_where(move => move.animal == animal and words.route(move) == route)
    else panic("that undo isn't offered")
}

pub fn play(edit played: Duel, animal: Animal, route: Str) {
  expect played.undo(find_undo(played, animal, route))
}

// Plays a field by these undos, each followed by the rival's answers, if there's a rival.
pub fn match_of(field: Int, rival: Skill?, undos: [(Animal, Str)]) -> Duel {
  var played = Duel(snowfield.opening(field))
  for (animal, route) in undos {
    play(edit played, animal, route)
    skill = rival else continue
    while played.finish() is none and played.turn == :silver {
      expect played.undo(opponent.reply(played.scene, skill)?.move else panic("Silver has an undo"))
    }
  }

  played
}

// Plays the first field at random, again and again, until a match reaches what's wanted.
pub fn random_match(is_wanted: fn(Duel) -> Bool) -> Duel {
  opening = snowfield.opening(1)
  var rng = random.new(1), played = Duel(opening)
  while not is_wanted(played) {
    if rng.choice(played.choices()) is some(move) {
      expect played.undo(move)
    } else {
      played = Duel(opening)
    }
  }

  played
}
