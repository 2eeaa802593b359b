// The match that's being played.
import json { Json }
import storage
import worker
import ../night/snowfield { FieldNumber }
import ../picture/poses { Motion }
import ../rules/duel { Duel, Outcome }
import ../rules/scene { Move }
import ../search/opponent { Skill }
import ./sounds
import ./timing

// The rival plays Silver. With none, two people share the screen.
pub data Setup { field: FieldNumber = 1, rival: Skill? = :tracker }
Setup is Json

// A saved match is restored by making its undos again, so it's held to the same rules.
data SavedMatch { setup: Setup = Setup {}, undone: List<Move> = [] }
SavedMatch is Json

live saved = storage.slot("match", SavedMatch {})

pub var setup = Setup {}

// This is none while a field is being made.
pub var duel: Duel? = none

// An undo takes effect at once, and the match then waits while it's shown.
pub var rewinding: Motion? = none

// This is the match, except while an undo is being shown.
live at_rest: Duel? = if @rewinding is none { @duel } else { none }

pub live outcome: Outcome? = @at_rest?.outcome()

pub live is_computers_turn =
  @setup.rival is not none and @at_rest?.turn == :silver and @outcome is none

// The undos that a person may make now.
pub live choices: List<Move> = if @at_rest is some(duel) and not @is_computers_turn {
  duel.choices()
} else {
  []
}

task resume { start(@saved.value.setup, undone: @saved.value.undone) }

pub action start(chosen: Setup, undone: List<Move> = []) {
  restart if running

  @setup = chosen
  @duel = none
  @rewinding = none
  @saved.set(SavedMatch { setup: chosen, undone })

  field = chosen.field
  opening = await worker.run(() => snowfield.opening(field)) else snowfield.opening(field)
  var resumed = Duel(opening)
  for move in reverse undone {
    if not resumed.undo(move) { break }
  }

  @duel = resumed
}

pub fn undo(move: Move) {
  sounds.wake()
  if @choices.has(move) { apply(move) }
}

fn apply(move: Move) {
  if edit @duel is some(duel) and duel.undo(move) {
    @rewinding = Motion { move, progress: 1.0 }
    @saved.set(SavedMatch { setup: @setup, undone: duel.undone })
  }
}

task show_undo {
  run while @rewinding is not none

  move = @rewinding?.move else return
  sounds.play_undo(move)
  await timing.animate(move, share => @rewinding = Motion { move, progress: 1.0 - share })
  @rewinding = none
}

task play_for_the_computer {
  run while @is_computers_turn

  // A pause lets the last undo sink in.
  await sleep(500ms)

  // The worker is sent the scene and how far to look. It isn't even told the field's number.
  scene = @duel?.scene else return
  turns_ahead = @setup.rival?.turns_ahead else return
  choice = await worker.run(() => opponent.choose(scene, :silver, turns_ahead))
    else opponent.choose(scene, :silver, turns_ahead)
  apply(choice else panic("the side whose turn it is has an undo"))
}

pub fn random_field() -> FieldNumber { 1 + Random.below(snowfield.field_count) }
