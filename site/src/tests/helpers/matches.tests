// Plays matches by the rules alone, with no page.
import json
import random
import ../../night/snowfield
import ../../rules/animals { Animal }
import ../../rules/duel { Duel }
import ../../rules/scene { Move }
import ../../search/opponent { Skill }
import ../../state/contest { Assists }
import ../../views/words

// All that's needed to put a match on the page.
pub data Match { field: Int, rival: Skill?, duel: Duel, assists: Assists = Assists {} }

pub fn find_undo(played: Duel, animal: Animal, route: Str) -> Move {
  played.choices().first_where(move => move.animal == animal and words.route(move) == route)
    else panic("that undo isn't offered")
}

pub fn play(edit played: Duel, animal: Animal, route: Str) {
  expect played.undo(find_undo(played, animal, route))
}

// Plays a field by these undos, each followed by the rival's answers, if there's a rival.
pub fn match_of(field: Int, rival: Skill?, undos: [(Animal, Str)]) -> Match {
  var duel = Duel(snowfield.opening(field))
  for (animal, route) in undos {
    play(edit duel, animal, route)
    skill = rival else continue
    while duel.finish() is none and duel.turn == :silver {
      expect duel.undo(opponent.reply(duel.scene, skill)?.move else panic("Silver has an undo"))
    }
  }

  Match { field, rival, duel }
}

// Plays both sides of the first field at random, again and again, until it reaches what's wanted.
pub fn random_match(rival: Skill?, is_wanted: fn(Duel) -> Bool) -> Match {
  opening = snowfield.opening(1)
  var rng = random.new(1), duel = Duel(opening)
  while not is_wanted(duel) {
    if rng.choice(duel.choices()) is some(move) {
      expect duel.undo(move)
    } else {
      duel = Duel(opening)
    }
  }

  Match { field: 1, rival, duel }
}

// The match as it was this many undos ago.
pub fn Match.without_last(self, undos: Int = 1) -> Match {
  var earlier = copy self
  for _ in 0..undos { earlier.duel.take_back() }

  earlier
}

// This spells the saved form out, so that a change to the page's own shows.
pub fn Match.saved_text(self) -> Text {
  name = if @rival is some(skill) { "\"{skill.name}\"" } else { "null" }
  `{"setup":{"field":`
    + "{@field}"
    + `,"rival":`
    + name
    + `},"undone":`
    + json.encode(@duel.undone)
    + `,"assists":`
    + json.encode(@assists)
    + "}"
}
