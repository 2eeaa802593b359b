// The match that's being played.
import json { Json }
import storage
import worker
import ../night/snowfield { FieldNumber }
import ../picture/poses { Motion }
import ../rules/duel { Duel, Outcome }
import ../rules/scene { Move }
import ../search/opponent { Skill }
import ./contest { Contest }
import ./sounds
import ./timing

// The rival plays Silver. With none, two people share the screen.
pub data Setup { field: FieldNumber = 1, rival: Skill? = :tracker }
Setup is Json

// A saved match is restored by making its undos again, so it's held to the same rules.
data SavedMatch { setup: Setup = Setup {}, undone: List<Move> = [] }
SavedMatch is Json

live saved = storage.slot("match", SavedMatch {})

pub var setup = Setup {}

// This is none while a field is being made.
var contest: Contest? = none
pub live duel: Duel? = @contest?.duel

// An undo takes effect at once, and the match then waits while it's shown.
pub var rewinding: Motion? = none

// This is the match, except while an undo is being shown.
live at_rest: Contest? = if @rewinding is none { @contest } else { none }

pub live outcome: Outcome? = @at_rest?.duel.outcome()

pub live is_computers_turn = @at_rest?.is_computers_turn() == true and @outcome is none

// The undos that a person may make now.
pub live choices: List<Move> = if @at_rest is some(contest) and not @is_computers_turn {
  contest.duel.choices()
} else {
  []
}

task resume { open(@saved.value.setup, @saved.value.undone) }

pub fn start(chosen: Setup) { open(chosen, []) }

// This is private, so that code which has seen the true story can't pass it off as saved undos.
action open(chosen: Setup, undone: List<Move>) {
  restart if running

  @setup = chosen
  @contest = none
  @rewinding = none
  @saved.set(SavedMatch { setup: chosen, undone })

  field = chosen.field
  opening = await worker.run(() => snowfield.opening(field)) else snowfield.opening(field)
  @contest = Contest.resume(opening, chosen.rival, undone)
}

pub fn undo(move: Move) {
  sounds.wake()
  if @choices.has(move) and edit @contest is some(contest) and contest.undo_by_hand(move) {
    show_and_save()
  }
}

fn show_and_save() {
  undone = copy @contest?.duel.undone else return
  @rewinding = Motion { move: undone[0], progress: 1.0 }
  @saved.set(SavedMatch { setup: @setup, undone })
}

task show_undo {
  run while @rewinding is not none

  move = @rewinding?.move else return
  sounds.play_undo(move)
  await timing.animate(move, share => @rewinding = Motion { move, progress: 1.0 - share })
  @rewinding = none
}

task play_for_the_computer {
  run while @is_computers_turn

  // A pause lets the last undo sink in.
  await sleep(500ms)

  // The worker is sent the scene and the skill. It isn't even told the field's number.
  scene = @duel?.scene else return
  skill = @setup.rival else return
  found = await worker.run(() => opponent.reply(scene, skill)) else opponent.reply(scene, skill)
  reply = found else panic("the side whose turn it is has an undo")
  if edit @contest is some(contest) and contest.accept(reply) { show_and_save() }
}

pub fn random_field() -> FieldNumber { 1 + Random.below(snowfield.field_count) }
