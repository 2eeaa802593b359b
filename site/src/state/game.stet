// The match that's being played.
import json { Json }
import storage
import worker
import ../night/snowfield { FieldNumber }
import ../picture/poses { Motion }
import ../rules/duel { Duel }
import ../rules/scene { Move, Scene }
import ../search/forecast { Retraced, retrace }
import ../search/opponent { Hint, Skill }
import ./contest { Assists, Contest }
import ./sounds
import ./timing

// The rival plays Silver. With none, two people share the screen.
pub data Setup { field: FieldNumber = 1, rival: Skill? = :tracker }
Setup is Json

// A saved match is restored by making its undos again, so it's held to the same rules.
data SavedMatch { setup: Setup = Setup {}, undone: List<Move> = [], assists: Assists = Assists {} }
SavedMatch is Json

// A browser has one match, and each tab takes up what another saves.
live saved = storage.slot("match", SavedMatch {}, on.outside_change: open())

pub var setup = Setup {}

// This is none while a field is being made.
var contest: Contest? = none
pub live duel: Duel? = @contest?.duel
pub live assists = @contest?.assists else Assists {}
pub live can_take_back = @contest?.latest_by_hand() is not none

// An undo takes effect at once, and the match then waits while it's shown.
pub var rewinding: Motion? = none

// This follows the match. It's a var so that each undo is only retraced once.
pub var retraced: List<Retraced> = []

// The place in the story of the undo that's being looked back at. The latest is at 0.
pub var looking_at: Int? = none
pub live looked_at: Retraced? = if @looking_at is some(at) { @retraced.get(at) } else { none }
pub live shown_scene: Scene? = if @looked_at is some(past) { past.scene } else { @duel?.scene }

pub live can_play_from_here =
  @looked_at is some(past) and @contest?.is_by_hand(past.forecast.move) == true

// This is the match, except while an undo is being shown.
live at_rest: Contest? = if @rewinding is none { @contest } else { none }

// The last undo has been made and shown. The result is replaying.stet's to give.
pub live is_over = @at_rest?.duel.finish() is not none

pub live is_computers_turn = @at_rest?.is_computers_turn() == true and not @is_over

// The undos that a person may make now.
pub live choices: List<Move> = if @at_rest is some(contest)
    and not @is_computers_turn
    and @looking_at is none {
  contest.duel.choices()
} else {
  []
}

task resume { open() }

pub fn start(chosen: Setup) {
  @saved.set(SavedMatch { setup: chosen })
  open()
}

action open() {
  restart if running

  kept = copy @saved.value

  // A hint in another tab only adds to the count, so it interrupts nothing here.
  if @contest is some(played) and kept == saved_as(played.duel, played.assists.with_hint()) {
    @contest = Contest.resume(played.duel.opening, kept.setup.rival, kept.undone, kept.assists)
    return
  }

  @setup = kept.setup
  @contest = none
  @rewinding = none

  // A hidden tab has no frames, so it waits here and leaves the computer's turn to another.
  if not Window.is_visible() { _ = await Window.next_frame() }

  field = kept.setup.field
  opening = await worker.run(() => snowfield.opening(field)) else snowfield.opening(field)
  @contest = Contest.resume(opening, kept.setup.rival, kept.undone, kept.assists)
}

pub fn undo(move: Move) {
  sounds.wake()
  if @choices.has(move) and edit @contest is some(contest) and contest.undo_by_hand(move) {
    show_and_save()
  }
}

// There's nothing to look at beyond either end of the story.
pub fn look_at(at: Int) {
  if 0 <= at < @retraced.size { @looking_at = at }
}

pub fn step_to_earlier() { look_at((@looking_at else return) + 1) }
pub fn step_to_later() { look_at((@looking_at else return) - 1) }
pub fn stop_looking() { @looking_at = none }

task follow_the_match {
  restart on @duel

  stop_looking()
  if @duel is some(duel) { @retraced = retrace(duel, @retraced) }
}

pub fn take_back() { return_to(@contest?.latest_by_hand() else return) }
pub fn play_from_here() { return_to(@looking_at else return) }

fn return_to(at: Int) {
  if edit @contest is some(contest) and contest.take_back(at) {
    @rewinding = none
    save()
  }
}

// Counts a hint, or returns false if it mustn't be shown.
pub fn accept_hint(hint: Hint) -> Bool {
  is_accepted =
    @choices.has(hint.move) and edit @contest is some(contest) and contest.accept_hint(hint)
  if is_accepted { save() }
  is_accepted
}

fn show_and_save() {
  move = @duel?.undone.first() else return
  @rewinding = Motion { move, progress: 1.0 }
  save()
}

fn saved_as(played: Duel, assists: Assists) -> SavedMatch {
  SavedMatch { setup: @setup, undone: played.undone, assists }
}

fn save() {
  played = @contest else return
  latest = saved_as(played.duel, played.assists)

  // A tab that was frozen may not have heard of a newer match, which mustn't be lost.
  known = copy @saved.value
  @saved.change(it => if it == known { it = copy latest })
}

task show_undo {
  run while @rewinding is not none

  move = @rewinding?.move else return
  sounds.play_undo(move)
  await timing.animate(move, share => @rewinding = Motion { move, progress: 1.0 - share })
  @rewinding = none
}

task play_for_the_computer {
  run while @is_computers_turn

  // A pause lets the last undo sink in.
  await sleep(500ms)

  // The worker is sent the scene and the skill. It isn't even told the field's number.
  scene = @duel?.scene else return
  skill = @setup.rival else return
  found = await worker.run(() => opponent.reply(scene, skill)) else opponent.reply(scene, skill)
  reply = found else panic("the side whose turn it is has an undo")
  is_accepted = edit @contest is some(contest) and contest.accept(reply)
  if not is_accepted { panic("this task stops if the match changes") }
  show_and_save()
}

pub fn random_field() -> FieldNumber { 1 + Random.below(snowfield.field_count) }
