// The page can't know what a click or a tap was meant for if the controls changed just as it came,
// so it ignores one that began too early.
import browser

// Times are in milliseconds, on the clock that events are stamped by.
const time_to_notice = 800.0

pub type Controls = ending | play_from_here

data Press { began: F64 = 0.0 }

var changed_at = Map<Controls, F64>()

// The presses that are being held, by their pointers.
var held = Map<Int, Press>()

// The press that last began or ended, which is the one that a click belongs to.
var latest = Press {}

// The whole page reports these, since a tap's click goes to whatever is there when the finger
// lifts.
pub fn begin(down: PointerEvent) {
  @latest = Press { began: down.time_stamp }
  @held[down.id] = @latest
}

pub fn end(up: PointerEvent) { @latest = @held.swap_remove(up.id) else return }

// Call this when some controls appear or move, other than where a person expects them.
pub fn start_wait(controls: Controls) { @changed_at[controls] = window.performance.now() }

fn is_early(time: F64, controls: Controls) -> Bool {
  @changed_at.get(controls) is some(change) and time <= change + time_to_notice
}

// Enter and Space click a button too, and they don't wait.
fn is_from_a_key(click: PointerEvent) -> Bool {
  click.click_count == 0 and not click.touch and not click.pen
}

pub fn is_meant(click: PointerEvent, controls: Controls) -> Bool {
  is_from_a_key(click) or not is_early(@latest.began, controls)
}

// A press that will be ignored mustn't take the focus, or Enter would then carry it out.
pub fn keep_the_focus(mousedown: PointerEvent, controls: Controls) {
  if not is_meant(mousedown, controls) { mousedown.prevent_default() }
}
