// The match that's being played.
import json { Json }
import storage
import worker
import ../night/snowfield { FieldNumber }
import ../rules/duel { Duel }
import ../rules/scene { Move }
import ../search/opponent { Hint, Reply, Skill }
import ./contest { Assists, Contest }
import ./rewinding

// The rival plays Silver. With none, two people share the screen.
pub data Setup { field: FieldNumber = 1, rival: Skill? = :tracker }
Setup is Json

// A saved match is restored by making its undos again, so it's held to the same rules.
data SavedMatch { setup: Setup = Setup {}, undone: List<Move> = [], assists: Assists = Assists {} }
SavedMatch is Json

// A browser has one match, and each tab takes up what another saves.
live saved = storage.slot("match", SavedMatch {}, on.outside_change: open())

pub var setup = Setup {}

// This is none while a field is being made.
pub var contest: Contest? = none
pub live duel: Duel? = @contest?.duel
pub live assists = @contest?.assists else Assists {}
pub live can_take_back = @contest?.latest_by_hand() is not none

// This is the match, except while an undo is being shown.
pub live at_rest: Contest? = if rewinding.motion is none { @contest } else { none }

// The last undo has been made and shown. The result is replaying.stet's to give.
pub live is_over = @at_rest?.duel.finish() is not none

task resume { open() }

pub fn start(chosen: Setup) {
  @saved.set(SavedMatch { setup: chosen })
  open()
}

action open() {
  restart if running

  kept = copy @saved.value

  // A hint in another tab only adds to the count, so it interrupts nothing here.
  if @contest is some(played) and kept == saved_as(played.duel, played.assists.with_hint()) {
    @contest = Contest.resume(played.duel.opening, kept.setup.rival, kept.undone, kept.assists)
    return
  }

  @setup = kept.setup
  @contest = none
  rewinding.stop()

  // A hidden tab has no frames, so it waits here and leaves the computer's turn to another.
  if not Window.is_visible() { _ = await Window.next_frame() }

  field = kept.setup.field
  opening = await worker.run(() => snowfield.opening(field)) else snowfield.opening(field)
  @contest = Contest.resume(opening, kept.setup.rival, kept.undone, kept.assists)
}

pub fn undo_by_hand(move: Move) {
  if edit @contest is some(contest) and contest.undo_by_hand(move) { show_and_save(move) }
}

// Returns false if the computer's undo is refused.
pub fn accept_reply(reply: Reply) -> Bool {
  is_accepted = edit @contest is some(contest) and contest.accept(reply)
  if is_accepted { show_and_save(reply.move) }
  is_accepted
}

pub fn take_back() { return_to(@contest?.latest_by_hand() else return) }

// This is apart from a plain take-back so that app.stet can claim that its press was meant.
pub fn play_from(at: Int) { return_to(at) }

fn return_to(at: Int) {
  if edit @contest is some(contest) and contest.take_back(at) {
    rewinding.stop()
    save()
  }
}

// Counts a hint, or returns false if it's refused.
pub fn accept_hint(hint: Hint) -> Bool {
  is_accepted = edit @contest is some(contest) and contest.accept_hint(hint)
  if is_accepted { save() }
  is_accepted
}

fn show_and_save(move: Move) {
  rewinding.start(move)
  save()
}

fn saved_as(played: Duel, assists: Assists) -> SavedMatch {
  SavedMatch { setup: @setup, undone: played.undone, assists }
}

fn save() {
  played = @contest else return
  latest = saved_as(played.duel, played.assists)

  // A tab that was frozen may not have heard of a newer match, which mustn't be lost.
  known = copy @saved.value
  @saved.change(it => if it == known { it = copy latest })
}

pub fn random_field() -> FieldNumber { 1 + Random.below(snowfield.field_count) }
