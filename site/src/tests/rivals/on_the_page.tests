// The page's computer makes just the undos that its player picks from what's on the snow.
import test_tabs { BrowserTab, becomes_true, css, wait }
import ../../rules/duel { Duel }
import ../../rules/scene { Move }
import ../../search/opponent { Skill }
import ../../views/words
import ../helpers/matches { Match, match_of, random_match }
import ../helpers/visitor {
  begin_match, has_story_of, open_game, resume, row_for, status, story, undo,
}

with test_tabs

test "the computer answers, and nobody can move for it meanwhile" {
  set_time_limit(120s)
  tab = open_game()
  expect status(tab) == "Your turn. Pick a ringed animal."
  undo(tab, "Ember the fox", "Back west, 3 strides")
  expect status(tab) == "Silver is reading the tracks…"
  tab.click("Rime the stoat")
  expect tab.count(css(".route")) == 0

  wait(3s)
  expect status(tab) == "Your turn. Pick a ringed animal."
  expect tab.texts(css(".story li"))[1..] == ["Ember trotted 3 strides.", "And then it was dawn."]
  expect tab.count(css(".story .silver")) == 1
}

fn choice(played: Duel, skill: Skill) -> Move {
  opponent.choose(played.scene, :silver, skill.turns_ahead) else panic("Silver has an undo")
}

fn is_silvers_turn(played: Duel) -> Bool { played.finish() is none and played.turn == :silver }

// Waits for the story to be as long as this match's.
fn comes_to(tab: BrowserTab, played: Match) -> Bool {
  becomes_true(10s, () => story(tab).size == played.duel.undone.size) and has_story_of(tab, played)
}

test "the Cub and the Elder play by their own skills" {
  set_time_limit(120s)
  skill = each(Skill.cub, Skill.elder)

  // It's quicker to search late in a match.
  var played = random_match(skill, it => {
    is_silvers_turn(it) and it.undone.size >= 11 and choice(it, skill) != choice(it, :tracker)
  })

  tab = resume(played)
  expect played.duel.undo(choice(played.duel, skill))
  expect comes_to(tab, played)
}

test "the computer goes again while Russet has to wait" {
  set_time_limit(120s)
  var played = random_match(:cub, it => {
    var next = copy it
    is_silvers_turn(it) and next.undo(choice(it, :cub)) and is_silvers_turn(next)
  })

  tab = resume(played)
  while is_silvers_turn(played.duel) {
    expect played.duel.undo(choice(played.duel, :cub))
    expect comes_to(tab, played)
  }
}

test "the computer plays a whole match as its player would, and wins it" {
  set_time_limit(120s)
  tab = open_game()
  tab.set_reduced_motion(true)
  tab.set_frame_rate(1)
  begin_match(tab, "tracker", 2)
  var played = match_of(2, :tracker, [])
  while played.duel.finish() is none {
    move = if played.duel.turn == :silver {
      choice(played.duel, :tracker)
    } else {
      played.duel.choices()[0]
    }

    if played.duel.turn == :russet {
      wait(450ms)
      tab.click(words.full_name(move.animal))
      tab.click(row_for(words.route(move)))
    }

    expect played.duel.undo(move)
    expect comes_to(tab, played)
  }

  wait(450ms)
  expect tab.is_visible("Silver wins")
}
