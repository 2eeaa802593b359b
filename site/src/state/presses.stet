// The page can't know what a click or a tap was meant for if the controls changed just as it came,
// so it ignores one that began too early.
import browser
import ../picture/layout { Point }
import ../rules/scene { Move }

// Times are in milliseconds, on the clock that events are stamped by.
const time_to_notice = 800.0

// Presses that are within this many pixels are in the same place.
const fingertip = 24.0

pub type Controls = ending | play_from_here | undos | begin

data Press {
  began: F64 = 0.0,
  ended: F64 = 0.0,
  place: Point = Point {},
  button: browser.Element? = none,

  // The undo whose row or marker it began on.
  undo: Move? = none,

  // When something else was last pressed in this place, if nowhere else has been pressed since.
  uncovered: F64? = none,
}

var changed_at = Map<Controls, F64>()

// The presses that are being held, by their pointers.
var held = Map<Int, Press>()

// The press that last began or ended, which is the one that a click belongs to.
var latest = Press {}

// The page reports every press, since a tap's click goes to whatever is there when the finger
// lifts. So does each dialog, whose presses the page doesn't hear.
pub fn begin(down: PointerEvent, undo: Move? = none) {
  // A row or a marker has reported this one already, with its undo.
  if @held.get(down.id)?.began == down.time_stamp { return }

  place = Point { x: down.client_x, y: down.client_y }
  button = browser.event_of(down.handle)?.target?.as<browser.Element>()?.closest("button")
  uncovered = if (place - @latest.place).length() > fingertip {
    none
  } else if button == @latest.button {
    @latest.uncovered
  } else {
    @latest.ended
  }

  @latest = Press { began: down.time_stamp, place, button, undo, uncovered }
  @held[down.id] = @latest
}

pub fn end(up: PointerEvent) {
  press = @held.swap_remove(up.id) else @latest
  @latest = Press { ..press, ended: up.time_stamp }
}

// Call this as the controls appear, or change under a press that may be on its way.
pub fn start_wait(controls: Controls) { @changed_at[controls] = window.performance.now() }

fn is_early(time: F64, change: F64?) -> Bool {
  change is some(then) and time <= then + time_to_notice
}

// The press that made a click. There's none if Enter, Space or a screen reader did, and those don't
// wait. A screen reader's may look like a mouse's, except that no pointer has just been pressed.
fn press_of(click: PointerEvent) -> Press? {
  if click.click_count == 0 and not click.touch and not click.pen { return none }
  if is_early(click.time_stamp, max(@latest.began, @latest.ended)) { @latest } else { none }
}

pub fn is_meant(click: PointerEvent, controls: Controls) -> Bool {
  press = press_of(click) else return true

  // Controls that can lose play also wait if another press has just uncovered them.
  if controls != :undos and is_early(press.began, press.uncovered) { return false }
  not is_early(press.began, @changed_at.get(controls))
}

// A press that began on one undo is never meant for another.
pub fn is_meant_for(click: PointerEvent, undo: Move) -> Bool {
  first = press_of(click)?.undo
  is_meant(click, :undos) and (first is none or first == undo)
}

// A pointer whose press would be ignored doesn't preview an undo either, so the hint stays in view.
pub fn may_preview(pointer: PointerEvent) -> Bool {
  not is_early(@held.get(pointer.id)?.began else pointer.time_stamp, @changed_at.get(:undos))
}

// A press that will be ignored mustn't take the focus, or Enter would then carry it out.
pub fn keep_the_focus(mousedown: PointerEvent, controls: Controls) {
  if not is_meant(mousedown, controls) { mousedown.prevent_default() }
}

// A hint changes the markers and can scroll the page, so a press that began on an undo may end on
// anything. This stops it before it gets there.
pub fn stop_overtaken_presses(page: HTMLElement) {
  page.on_mousedown(event => if is_overtaken(event) { event.prevent_default() }, capture: true)
  page.on_click(event => if is_overtaken(event) { stop(event) }, capture: true)
}

fn stop(click: MouseEvent) {
  click.stop_propagation()
  @latest.undo = none
}

fn is_overtaken(event: MouseEvent) -> Bool {
  event.detail > 0 and @latest.undo is not none and is_early(@latest.began, @changed_at.get(:undos))
}
