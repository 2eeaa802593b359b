// What players are told about the ways home, on real snowfields.
import random
import test_tabs { css }
import ../night/snowfield
import ../rules/animals { Animal }
import ../rules/backward { before }
import ../rules/duel { Duel }
import ../rules/scene { Move, Scene }
import ../search/forecast { Forecast, Retraced, Setback, forecasts, retrace }
import ../search/ways { way_home }
import ../views/words
import ./helpers/matches { find_undo, play }
import ./helpers/snow { hover_at, ink_at }
import ./helpers/visitor { begin_match, open_game, row_for, settle, undo }

test "the rosters say how far each animal is from home" with test_tabs {
  set_time_limit(120s)
  tab = open_game()
  expect tab.texts(css(".roster.russet small"))
    == ["4 to go", "3 to go", "3 to go", "caught", "caught"]
  expect tab.texts(css(".roster.silver small"))
    == ["4 to go", "2 to go", "caught", "caught", "4 to go"]
  expect tab.texts(css(".ready b")) == ["Ember", "Conker", "Hazel"]
}

test "pointing at a rival shows its way home" with test_tabs {
  set_time_limit(120s)
  tab = open_game()
  expect ink_at(tab, 1.0, -1.0) == :bare
  hover_at(tab, 1.0, 0.0)
  settle()
  expect ink_at(tab, 1.0, -1.0) == :silver
}

test "an undo does what its forecast said" with test_tabs {
  set_time_limit(120s)
  tab = open_game()
  tab.click("Hazel the hare")
  expect tab.texts(css(".route"))
    == ["Back north-west, north-east", "Back east, north-west", "Back east, north-east"]
  expect tab.texts(css(".outlook")) == ["2 to go", "3 to go", "3 to go"]
  expect tab.texts(css(".setback")) == ["Delays Rime by 1."]

  tab.click(row_for("Back east, north-west"))
  expect tab.texts(css("#standing-hazel, #standing-rime")) == ["3 to go", "3 to go"]
}

// All that an undo's button says after its route.
fn promises(played: Duel, move: Move) -> List<Text> {
  offer = forecasts(played.scene, [move])[0]
  [words.outlook(offer)] + offer.setbacks.map(words.setback)
}

fn says(played: Duel, animal: Animal, route: Str) -> List<Text> {
  promises(played, find_undo(played, animal, route))
}

test "on snowfield 39, none of Conker's first undos hinders Rime" {
  played = Duel(snowfield.opening(39))
  expect words.standing(played.scene, :rime) == "3 to go"
  moves = played.choices().filter(move => move.animal == :conker)
  expect moves.size == 6
  expect not moves.any(move => promises(played, move).any(line => line.contains("Rime")))
  expect says(played, :conker, "Back south-west").has("Delays Bracken by 3.")
  expect says(played, :conker, "Back west, north-west")[0] == "dead end"
}

test "on snowfield 39, the page counts Rime home in three" with test_tabs {
  set_time_limit(120s)
  tab = open_game()
  begin_match(tab, "friend", 39)
  undo(tab, "Conker the stoat", "Back west, south-east")
  expect tab.texts(css("#standing-rime")) == ["3 to go"]

  // Its way is drawn to the south-eastern den.
  expect ink_at(tab, 0.0, 4.0) == :bare
  tab.click("Rime the stoat")
  settle()
  expect ink_at(tab, 0.0, 4.0) == :silver

  outlooks = tab.texts(css(".outlook"))
  best = tab.texts(css(".route")).find("Back east, south-west") else panic("it's offered")
  expect outlooks[best] == "2 to go"
  expect outlooks.sorted() == ["2 to go", "3 to go", "3 to go", "3 to go"]
  tab.press("escape")

  undo(tab, "Rime the stoat", "Back east, south-west")
  undo(tab, "Ember the fox", "Back east, 2 strides")
  expect tab.texts(css("#standing-rime")) == ["2 to go"]
  undo(tab, "Rime the stoat", "Leap east-north-east")
  undo(tab, "Clove the hare", "Back west, south-west")
  undo(tab, "Rime the stoat", "Back south-west, west, south-east")
  expect tab.texts(css("#standing-rime")) == ["home"]
}

test "on snowfield 148, Ember's best undo leaves it one nearer" {
  played = Duel(snowfield.opening(148))
  expect words.standing(played.scene, :ember) == "4 to go"
  expect says(played, :ember, "Back north-west, 2 strides")[0] == "3 to go"
  expect says(played, :ember, "Back north-west")[0] == "4 to go"
  expect says(played, :ember, "Back west")[0] == "4 to go"
  expect says(played, :ember, "Back east, 2 strides") == ["5 to go", "Delays Mist by 1."]
  expect says(played, :ember, "Back east") == ["6 to go", "Delays Mist by 1."]
}

test "on snowfield 549, Conker delays Ember without cutting it off" {
  var played = Duel(snowfield.opening(549))
  route = "Back south-east, east, north-east"
  expect says(played, :conker, route) == ["1 to go", "Delays Ember by 1."]
  play(edit played, :conker, route)
  expect words.standing(played.scene, :ember) == "5 to go"
}

test "on snowfield 30, Ember gets home in five by undoing both pounces" {
  expect words.standing(snowfield.opening(30), :ember) == "5 to go"
}

test "on snowfield 125, Hazel gets a way again, as the rules say that she can" with test_tabs {
  set_time_limit(120s)
  tab = open_game()
  begin_match(tab, "friend", 125)
  undo(tab, "Conker the stoat", "Back north-east, north-west, north-east")
  undo(tab, "Pearl the hare", "Back north-west, north-east")
  expect tab.texts(css("#standing-hazel")) == ["cut off"]
  undo(tab, "Ember the fox", "Leap west-north-west")
  expect tab.texts(css("#standing-hazel")) == ["4 to go"]

  tab.click("How to play")
  expect tab.is_visible(
    "“Cut off” and “dead end” mean that the animal has no way home as the snow now lies. "
      + "It can get one again when another animal undoes a pounce."
  )
}

// Counts everyone else's way afresh, on both sides of an undo.
fn recounted_setbacks(scene: Scene, move: Move) -> List<Setback> {
  var found = List<Setback>()
  for animal in Animal.all {
    if animal == move.animal { continue }
    old_count = way_home(scene, animal)?.size else continue
    delay = way_home(before(scene, move), animal).map(way => way.size - old_count)
    if delay is some(undos) and undos <= 0 { continue }
    found.push(Setback { animal, delay })
  }

  found
}

test "all through a match, each undo's forecast agrees with the counts that follow it" {
  number = each(1, 30, 39, 148, 549, 795, 3892, 7462)
  var played = Duel(snowfield.opening(number)), rng = random.new(number)
  while rng.choice(played.choices()) is some(move) {
    for offer in forecasts(played.scene, played.choices()) {
      expect offer.setbacks == recounted_setbacks(played.scene, offer.move)
    }

    expect played.undo(move)
  }
}

test "all through a match and its take-backs, each undo keeps the scene and forecast that it had" {
  number = each(1, 45, 125, 549)
  var played = Duel(snowfield.opening(number)), rng = random.new(number)
  var seen = List<(Scene, Forecast)>(), known = List<Retraced>()
  while rng.choice(forecasts(played.scene, played.choices())) is some(offer) {
    if not seen.is_empty() and rng.chance(0.25) {
      played.take_back()
      _ = seen.remove(0)
      continue
    }

    seen.insert(0, (played.scene, offer))
    expect played.undo(offer.move)
    known = retrace(played, known)
    expect known.map(past => (past.scene, past.forecast)) == seen and known == retrace(played, [])
  }
}
