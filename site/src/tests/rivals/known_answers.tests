// What each rival answers in particular scenes, in the page's own words but with no page.
import ../../night/snowfield
import ../../rules/duel { Duel }
import ../../search/opponent { Skill }
import ../../views/words
import ../helpers/matches { play }

// Makes the rival's undo, and says what it was.
fn answer(edit played: Duel, skill: Skill) -> Text {
  reply = opponent.reply(played.scene, skill) else panic("Silver has an undo")
  expect played.undo(reply.move)
  "{reply.move.animal.title}: {words.route(reply.move)}"
}

test "on snowfield 178, the Cub takes its win" {
  var played = Duel(snowfield.opening(178))
  play(edit played, :conker, "Leap north-west")
  expect answer(edit played, :cub) == "Slate: Back north-west, 2 strides"
  play(edit played, :hazel, "Back east, north-east")
  expect answer(edit played, :cub) == "Rime: Back south-east, west, north-west"
  play(edit played, :hazel, "Back south-east, north-east")
  expect answer(edit played, :cub) == "Rime: Back south-west, north-west, west"
  play(edit played, :conker, "Back west, north-east")
  expect answer(edit played, :cub) == "Slate: Back south-west, 2 strides"
  play(edit played, :ember, "Back south-west")
  expect answer(edit played, :cub) == "Birch: Back north-east, north-west"
  play(edit played, :conker, "Back north-east, west")
  expect answer(edit played, :cub) == "Birch: Back north-east, 2 strides"
  expect played.finish() == :won(:silver)
}

test "on snowfield 272, the Cub doesn't walk Pearl into a dead end" {
  var played = Duel(snowfield.opening(272))
  play(edit played, :conker, "Back south-west")
  expect answer(edit played, :cub) == "Pearl: Back south-east, north-east"
  expect words.standing(played.scene, :pearl) == "1 to go"
}

test "on snowfield 39, the Cub sees that its longest walk has a way home" {
  var played = Duel(snowfield.opening(39))
  play(edit played, :conker, "Back west, south-east")
  expect answer(edit played, :cub) == "Rime: Back east, north-east, south-east"
  expect words.standing(played.scene, :rime) == "3 to go"
}

test "on snowfield 2, the Tracker notices that Pearl is cut off" {
  var played = Duel(snowfield.opening(2))
  play(edit played, :ember, "Back north-east")
  expect words.standing(played.scene, :pearl) == "cut off"
  expect answer(edit played, :tracker) == "Rime: Back north-west, west"
  expect words.standing(played.scene, :rime) == "2 to go"
}

// By the rough counts, it would move Rime.
test "on snowfield 39, the Elder goes by the page's counts" {
  set_time_limit(120s)
  var played = Duel(snowfield.opening(39))
  play(edit played, :conker, "Back west, south-east")
  expect answer(edit played, :elder) == "Pearl: Back north-east, east"
}
