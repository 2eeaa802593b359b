// The match that's being played. Only this file can change it, and it saves each change.
import worker
import ../night/snowfield { FieldNumber }
import ../rules/duel { Duel }
import ../rules/scene { Move }
import ../search/opponent { Hint, Reply }
import ./contest { Assists, Contest }
import ./rewinding
import ./saving { Setup }

live saved = saving.shared_match(on.outside_change: follow_another_tab())

pub var setup = Setup {}

// This is none while a field is being made.
pub var contest: Contest? = none
pub live duel: Duel? = @contest?.duel
pub live assists = @contest?.assists else Assists {}
pub live can_take_back = @contest?.latest_by_hand() is not none

// This is the match, except while an undo is being shown.
pub live at_rest: Contest? = if rewinding.motion is none { @contest } else { none }

// The last undo has been made and shown. The result is replaying.stet's to give.
pub live is_over = @at_rest?.duel.finish() is not none

task open_with_the_page { open() }

pub fn start(chosen: Setup) {
  @saved.start(chosen)
  open()
}

// Another tab's hint only adds to the count, so it interrupts nothing here.
fn follow_another_tab() {
  kept = copy @saved.value
  if edit @contest is some(contest) and kept.only_adds_a_hint(@setup, contest) {
    contest.count_another_tabs_hint()
  } else {
    open()
  }
}

// Drops whatever is going on, and takes up the saved match.
action open() {
  restart if running

  kept = copy @saved.value
  @setup = kept.setup
  @contest = none
  rewinding.stop()

  // A hidden tab has no frames, so it waits here and leaves the computer's turn to another.
  if not Window.is_visible() { _ = await Window.next_frame() }

  field = kept.setup.field
  opening = await worker.run(() => snowfield.opening(field)) else snowfield.opening(field)
  @contest = Contest.resume(opening, kept.setup.rival, kept.undone, kept.assists)
}

pub fn undo_by_hand(move: Move) {
  if edit @contest is some(contest) and contest.undo_by_hand(move) { show_and_save(move) }
}

// Returns false if the computer's undo is refused.
pub fn accept_reply(reply: Reply) -> Bool {
  is_accepted = edit @contest is some(contest) and contest.accept(reply)
  if is_accepted { show_and_save(reply.move) }
  is_accepted
}

pub fn take_back() { return_to(@contest?.latest_by_hand() else return) }

// This is apart from a plain take-back so that app.stet can claim that its press was meant.
pub fn play_from(at: Int) { return_to(at) }

fn return_to(at: Int) {
  if edit @contest is some(contest) and contest.take_back(at) {
    rewinding.stop()
    save()
  }
}

// Counts a hint, or returns false if it's refused.
pub fn accept_hint(hint: Hint) -> Bool {
  is_accepted = edit @contest is some(contest) and contest.accept_hint(hint)
  if is_accepted { save() }
  is_accepted
}

fn show_and_save(move: Move) {
  rewinding.start(move)
  save()
}

fn save() { @saved.save(@setup, @contest else return) }

pub fn random_field() -> FieldNumber { 1 + Random.below(snowfield.field_count) }
