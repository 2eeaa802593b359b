// How a match ends, and what the page then says.
import test_tabs { css, wait }
import ../night/snowfield
import ../rules/reckoning { Outcome, reckon }
import ../views/words
import ./helpers/examples { Example }
import ./helpers/matches { random_match }
import ./helpers/visitor { begin_match, open_game, resume, row_for, settle, status, take_in }

with test_tabs

test "a match is played to a win, and only then can its history be seen" {
  set_time_limit(120s)
  tab = open_game()
  tab.set_reduced_motion(true)
  tab.set_frame_rate(1)
  begin_match(tab, "friend", 1)
  for move in reverse Example.russet_wins.played().duel.undone {
    expect not tab.is_visible("See what really happened")
    tab.click(words.full_name(move.animal))
    tab.click(row_for(words.route(move)))
    wait(450ms)
  }

  expect status(tab) == "Russet wins, with three animals home."
  expect tab.texts(css(".score")) == ["3 of 3 home", "1 of 3 home"]
  expect tab.texts(css(".home b")) == ["Conker", "Hazel", "Bracken", "Rime"]
  expect tab.is_visible("Russet wins") and tab.has_text(css(".ending"), "a night of 17 moves")
  expect tab.is_visible("See what really happened") and tab.count(css(".ready")) == 0

  take_in()
  tab.click("Rematch")
  settle()
  expect tab.texts(css(".score")) == ["0 of 3 home", "0 of 3 home"]
  expect tab.is_visible("Snowfield 1")
}

test "the page says how a match ends when the trails run out" {
  set_time_limit(120s)
  (outcome, heading, verdict) = each(
    (Outcome.drawn, "A draw", "The trails ran out, and it's a draw."),
    (Outcome.ahead(:silver), "Silver wins", "The trails ran out. Silver wins, with more home."),
  )
  night = snowfield.true_story(1)
  tab = resume(random_match(none, it => reckon(it, night)?.outcome == outcome))
  expect status(tab) == verdict and tab.is_visible(heading)
}
