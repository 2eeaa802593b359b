// The proofs stop at a match's choices and their forecasts. These follow them on to the page.
import random
import test_tabs { BrowserTab, css }
import ../night/snowfield
import ../picture/layout
import ../picture/targets { marker_of, target_at }
import ../rules/animals { Animal }
import ../rules/duel { Duel }
import ../rules/scene { Move }
import ../search/forecast { Forecast, forecasts }
import ../views/words
import ./helpers/examples { Example }
import ./helpers/matches { random_match }
import ./helpers/visitor { begin_match, calm, open_game, play_out, resume, row_for, story }

fn choices_of(played: Duel, animal: Animal) -> List<Move> {
  played.choices().filter(move => move.animal == animal)
}

test "every choice has its own words, and a marker that can be clicked" {
  number = each(1, 39, 274, 9999)
  opening = snowfield.opening(number)
  var rng = random.new(number)
  for _ in 0..10 {
    var played = Duel(opening)
    while rng.choice(played.choices()) is some(next) {
      moves = choices_of(played, next.animal)
      expect Set.of(moves.map(words.route)).size == moves.size
      for move in moves {
        at = marker_of(moves, move).at
        expect 0.0 < at.x < layout.width and 0.0 < at.y < layout.height
        expect target_at(at, played.scene, moves) == :undo(move)
      }

      expect played.undo(next)
    }
  }
}

test "the page offers every choice, even when there are more than nine" with test_tabs {
  set_time_limit(120s)
  played = random_match(none, it => Animal.all.any(animal => choices_of(it, animal).size > 9))
  tab = resume(played)
  for animal in Animal.all {
    tab.click(words.full_name(animal))
    expect tab.texts(css(".route")).sorted()
      == choices_of(played.duel, animal).map(words.route).sorted()
  }
}

// An undo that hinders several animals, and cuts off the first of them.
fn cutting_offer(played: Duel) -> Forecast? {
  forecasts(played.scene, played.choices())
    .first_where(offer => offer.setbacks.size > 1 and offer.setbacks[0].delay is none)
}

test "the page warns of every setback, and a cut-off animal is then shown as one" with test_tabs {
  set_time_limit(120s)
  played = random_match(none, it => cutting_offer(it) is not none)
  offer = cutting_offer(played.duel) else panic("the match was chosen to have one")
  standing = css("#standing-{offer.setbacks[0].animal.name}")
  route = row_for(words.route(offer.move))

  tab = resume(played)
  expect tab.has_text(standing, "to go")
  tab.click(words.full_name(offer.move.animal))
  tab.hover(route)
  expect tab.texts(css(".previewed .setback")) == offer.setbacks.map(words.setback)
  tab.click(route)
  expect tab.texts(standing) == ["cut off"]
}

test "the panel says why a picked animal has no undo, or else how it goes" with test_tabs {
  set_time_limit(120s)
  tab = open_game()
  calm(tab)
  play_out(tab, Example.silver_truer.played().without_last())
  for (animal, situation, undos) in [
    ("Hazel the hare", "Safe in the den.", 0),
    (
      "Ember the fox",
      "Trots one to three strides, in a straight line. No such way leads here now.",
      0,
    ),
    ("Conker the stoat", "Weaves one to three strides, turning at every spot.", 4),
  ] {
    tab.click(animal)
    expect tab.texts(css(".offers p")) == [situation] and tab.count(css(".route")) == undos
  }
}

// On snowfield 51, Conker opens with twenty undos.
fn with_conker_picked() -> BrowserTab {
  tab = open_game()
  tab.set_frame_rate(1)
  begin_match(tab, "friend", 51)
  tab.click("Conker the stoat")
  tab
}

fn type_label(tab: BrowserTab, label: Str) {
  for key in label.lower_ascii().chars { tab.press("{key}") }
}

test "typing the eleventh marker's label makes that undo, and not the first" with test_tabs {
  set_time_limit(120s)
  tab = with_conker_picked()
  tab.focus(css(".offers li:nth-child(11) button"))
  type_label(tab, tab.texts(css(".previewed .marker"))[0])
  expect story(tab) == ["Conker wove 3 strides."]
}

test "each marker's label, once typed, shows that undo and makes none" with test_tabs {
  set_time_limit(120s)
  tab = with_conker_picked()
  (labels, routes) = (tab.texts(css(".marker")), tab.texts(css(".route")))
  expect labels.size == 20
  for i, label in labels {
    type_label(tab, label)
    expect tab.texts(css(".previewed .route")) == [routes[i]]
  }
}
