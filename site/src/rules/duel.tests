import ./sketches { spot, walk }
import ./story { replay }

fn ember_sets_out() -> Move { walk(:ember, spot(4, 0), [:west]) }
fn conker_sets_out() -> Move { walk(:conker, spot(-4, 4), [:east]) }
fn slate_sets_out() -> Move { walk(:slate, spot(0, 4), [:west]) }

// The moves are made from the dens, and the strays are set down on bare snow.
fn duel_after(moves: [Move], strays: [Animal]) -> Duel {
  var scene = replay(Scene.at_dusk(), moves) else panic("a move isn't legal")
  for i, animal in strays { scene.put(animal, spot(i - 3, -1)) }

  Duel(scene)
}

test "the sides take turns, and the first with three animals home wins" {
  moves = [conker_sets_out(), slate_sets_out(), ember_sets_out()]
  var duel = duel_after(moves, [:hazel, :bracken, :mist, :birch, :pearl])
  expect not duel.undo(slate_sets_out())
  expect duel.undo(ember_sets_out())
  expect not duel.undo(conker_sets_out())
  expect duel.undo(slate_sets_out())
  expect not duel.undo(ember_sets_out())
  expect duel.finish() is none
  expect duel.undo(conker_sets_out())
  expect duel.finish() == :won(:russet)
  expect duel.story().moves == moves and replay(duel.story().start, moves) == duel.opening
}

test "nothing more is undone once a side has won" {
  var duel = duel_after([slate_sets_out(), ember_sets_out()], [:hazel, :bracken, :mist, :birch])
  expect duel.undo(ember_sets_out())
  expect duel.choices().is_empty()
  expect not duel.undo(slate_sets_out())
}

test "a side with nothing to undo waits" {
  var duel =
    duel_after([conker_sets_out(), ember_sets_out()], [:hazel, :bracken, :mist, :birch, :pearl])
  expect duel.undo(ember_sets_out())
  expect duel.turn == :russet and duel.choices() == [conker_sets_out()]
}

test "Russet goes first, unless it has nothing to undo" {
  strays = [Animal.hazel, :bracken, :clove, :mist, :birch, :pearl]
  expect duel_after([slate_sets_out(), ember_sets_out()], strays).turn == :russet
  expect duel_after([slate_sets_out()], strays).choices() == [slate_sets_out()]
}

test "making the last undo doesn't save the side that's behind" {
  var duel =
    duel_after([slate_sets_out()], [:hazel, :bracken, :clove, :rime, :mist, :birch, :pearl])
  expect duel.finish() is none
  expect duel.undo(slate_sets_out())
  expect duel.finish() == :ahead(:russet)
}

test "when the tracks run out, the side with more animals home is ahead" {
  var duel =
    duel_after([slate_sets_out()], [:conker, :hazel, :bracken, :clove, :mist, :birch, :pearl])
  expect duel.undo(slate_sets_out())
  expect duel.finish() == :ahead(:silver)
}

test "when the tracks run out with as many home on each side, they're level" {
  expect duel_after([], [:hazel, :bracken, :clove, :mist, :birch, :pearl]).finish() == :level
}

test "taking back each undo passes through the match as it was, even from a win or a wait" {
  moves = [conker_sets_out(), ember_sets_out()]
  var duel = duel_after(moves, [:hazel, :bracken, :mist, :birch, :pearl])
  var past = List<Duel>()
  for move in reverse moves {
    past.push(copy duel)
    expect duel.undo(move)
  }

  expect duel.finish() == :won(:russet)
  for earlier in reverse past {
    duel.take_back()
    expect duel == earlier and duel.finish() is none
  }
}

expect replay(Scene.at_dusk(), [ember_sets_out(), ember_sets_out()]) is none
