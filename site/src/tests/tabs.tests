// A browser keeps one match, however many tabs are open on it.
import random
import test_tabs { BrowserTab, becomes_true, wait }
import ../search/opponent
import ../views/words
import ./helpers/matches { Match, match_of, random_match }
import ./helpers/visitor {
  begin_match, calm, has_story_of, open_game, resume, row_for, save_elsewhere, saved_match, settle,
  status, story, undo,
}

with test_tabs

test "a tab that was left open doesn't save over the undos that another has made" {
  set_time_limit(120s)
  playing = open_game()
  begin_match(playing, "friend", 1)
  left_open = open_game()
  for tab in [playing, left_open] { calm(tab) }

  undo(playing, "Ember the fox", "Back west, 3 strides")
  undo(playing, "Slate the fox", "Leap south-east")
  undo(left_open, "Conker the stoat", "Back east")

  playing.reload()
  settle()
  expect story(playing)
    == ["Conker wove 1 stride.", "Slate pounced on Bracken.", "Ember trotted 3 strides."]
}

fn shows(tab: BrowserTab, played: Match) -> Bool {
  becomes_true(5s, () => { status(tab).contains("turn.") and has_story_of(tab, played) })
}

test "whichever tab is used, they all show the one match, and it's the one that's saved" {
  set_time_limit(240s)
  rival = each(none, some(opponent.Skill.cub))
  var played = match_of(1, rival, []), rng = random.new(1)
  tabs = [resume(played), open_game()]
  for tab in tabs { calm(tab) }

  var steps: List<Text> = ["undo", "undo", "undo", "undo", "reload", "new match"]
  rng.shuffle(edit steps)
  for step in steps {
    tab = tabs[rng.below(2)]
    match step {
      "reload" => tab.reload()
      "new match" => {
        played = match_of(played.field + 1, rival, [])
        begin_match(tab, rival?.name else "friend", played.field)
      }
      else => {
        move = rng.choice(played.duel.choices()) else panic("no match is this short")
        tab.click(words.full_name(move.animal))
        tab.click(row_for(words.route(move)))
        expect played.duel.undo(move)
        if rival is some(skill) and opponent.reply(played.duel.scene, skill) is some(reply) {
          expect played.duel.undo(reply.move)
        }
      }
    }

    expect tabs.all(other => shows(other, played))
    expect saved_match(tab) == played.saved_text()
  }
}

test "a tab that missed a save takes up that match, in place of its own next undo" {
  set_time_limit(120s)
  (rival, undone) = each((none, 0), (some(opponent.Skill.cub), 1))
  tab = resume(random_match(rival, it => it.undone.size == undone))
  newer = random_match(rival, it => it.undone.size == 4 and it.turn == :russet)
  save_elsewhere(tab, newer, is_heard: false)
  if rival is none { undo(tab, "Ember the fox", "Back west") }

  expect shows(tab, newer)
  expect saved_match(tab) == newer.saved_text()
}

test "a hidden tab leaves the computer's turn alone, and catches up when it's shown" {
  set_time_limit(120s)
  tab = open_game()
  calm(tab)
  tab.hide()
  var played = random_match(:cub, it => it.undone.size == 1)
  save_elsewhere(tab, played)
  wait(3s)
  expect saved_match(tab) == played.saved_text()

  tab.show()
  expect played.duel.undo(
    opponent.reply(played.duel.scene, :cub)?.move else panic("Silver has an undo")
  )
  expect shows(tab, played)
}
