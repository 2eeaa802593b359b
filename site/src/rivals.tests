// The page's computer makes just the undos that its player picks from what's on the snow.
import json
import test_tabs { BrowserTab, becomes_true, css, wait }
import ./night/snowfield
import ./rules/duel { Duel }
import ./rules/scene { Move }
import ./search/opponent { Skill }
import ./views/words
import ./tests/helpers/matches { random_match }
import ./tests/helpers/visitor { begin_match, open_game, resume, story }

with test_tabs

fn choice(played: Duel, skill: Skill) -> Move {
  opponent.choose(played.scene, :silver, skill.turns_ahead) else panic("Silver has an undo")
}

fn is_silvers_turn(played: Duel) -> Bool { played.finish() is none and played.turn == :silver }

// Several undos can have the same sentence, so this reads the saved match too.
fn comes_to(tab: BrowserTab, played: Duel) -> Bool {
  becomes_true(10s, () => story(tab) == played.undone.map(words.sentence))
    and tab.stored(:local, "match")?.contains(json.encode(played.undone)) == true
}

test "the Cub and the Elder play by their own skills" {
  set_time_limit(120s)
  skill = each(Skill.cub, Skill.elder)

  // It's quicker to search late in a match.
  var played = random_match(it => {
    is_silvers_turn(it) and it.undone.size >= 11 and choice(it, skill) != choice(it, :tracker)
  })

  tab = resume(played, rival: skill)
  expect played.undo(choice(played, skill))
  expect comes_to(tab, played)
}

test "the computer goes again while Russet has to wait" {
  set_time_limit(120s)
  var played = random_match(it => {
    var next = copy it
    is_silvers_turn(it) and next.undo(choice(it, :cub)) and is_silvers_turn(next)
  })

  tab = resume(played, rival: :cub)
  while is_silvers_turn(played) {
    expect played.undo(choice(played, :cub))
    expect comes_to(tab, played)
  }
}

test "the computer plays a whole match as its player would, and wins it" {
  set_time_limit(120s)
  tab = open_game()
  tab.set_reduced_motion(true)
  tab.set_frame_rate(1)
  begin_match(tab, "tracker", 2)
  var played = Duel(snowfield.opening(2))
  while played.finish() is none {
    move = if played.turn == :silver { choice(played, :tracker) } else { played.choices()[0] }
    if played.turn == :russet {
      wait(450ms)
      tab.click(words.full_name(move.animal))
      tab.click(css(".route", text: words.route(move)))
    }

    expect played.undo(move)
    expect comes_to(tab, played)
  }

  wait(450ms)
  expect tab.is_visible("Silver wins")
}
