// The page can't know what a click or a tap was meant for if the controls changed just as it came,
// so it ignores one that began too early.
import browser
import ../rules/scene { Move }

// Times are in milliseconds, on the clock that events are stamped by.
const time_to_notice = 800.0

pub type Controls = ending | play_from_here | undos

// `undo` is the one whose row or marker it began on.
data Press { began: F64 = 0.0, undo: Move? = none }

var changed_at = Map<Controls, F64>()

// The presses that are being held, by their pointers.
var held = Map<Int, Press>()

// The press that last began or ended, which is the one that a click belongs to.
var latest = Press {}

// The whole page reports these, since a tap's click goes to whatever is there when the finger
// lifts.
// A row or a marker reports its own first.
pub fn begin(down: PointerEvent, undo: Move? = none) {
  if @held.get(down.id)?.began == down.time_stamp { return }
  @latest = Press { began: down.time_stamp, undo }
  @held[down.id] = @latest
}

pub fn end(up: PointerEvent) { @latest = @held.swap_remove(up.id) else return }

// Call this when some controls appear or move, other than where a person expects them.
pub fn start_wait(controls: Controls) { @changed_at[controls] = window.performance.now() }

fn is_early(time: F64, controls: Controls) -> Bool {
  @changed_at.get(controls) is some(change) and time <= change + time_to_notice
}

// Enter and Space click a button too, and they don't wait.
fn is_from_a_key(click: PointerEvent) -> Bool {
  click.click_count == 0 and not click.touch and not click.pen
}

pub fn is_meant(click: PointerEvent, controls: Controls) -> Bool {
  is_from_a_key(click) or not is_early(@latest.began, controls)
}

// A press that began on one undo is never meant for another.
pub fn is_meant_for(click: PointerEvent, undo: Move) -> Bool {
  is_meant(click, :undos) and (is_from_a_key(click) or @latest.undo is none or @latest.undo == undo)
}

// A pointer whose press would be ignored doesn't preview an undo either, so the hint stays in view.
pub fn may_preview(pointer: PointerEvent) -> Bool {
  not is_early(@held.get(pointer.id)?.began else pointer.time_stamp, :undos)
}

// A press that will be ignored mustn't take the focus, or Enter would then carry it out.
pub fn keep_the_focus(mousedown: PointerEvent, controls: Controls) {
  if not is_meant(mousedown, controls) { mousedown.prevent_default() }
}

// A hint changes the markers and can scroll the page, so a press that began on an undo may end on
// anything. This stops it before it gets there.
pub fn stop_overtaken_presses(page: HTMLElement) {
  page.on_mousedown(event => if is_overtaken(event) { event.prevent_default() }, capture: true)
  page.on_click(event => if is_overtaken(event) { event.stop_propagation() }, capture: true)
}

fn is_overtaken(event: MouseEvent) -> Bool {
  event.detail > 0 and @latest.undo is not none and is_early(@latest.began, :undos)
}
