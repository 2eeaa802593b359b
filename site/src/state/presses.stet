// The page can't know what a click or a tap was meant for if the controls changed just as it came,
// so it ignores one that began too soon.
import browser
import ../picture/layout { Point }
import ../rules/scene { Move }

// Times are in milliseconds, on the clock that events are stamped by.
const time_to_notice = 800.0

// A click comes within this long of the press that made it.
const longest_click_delay = 800.0

// Presses that are within this many pixels are in the same place.
const fingertip = 24.0

// The controls that a stray press mustn't work. An undo's are its row and its marker.
pub type Control = ending_card | play_from_here | begin_match | undo(Move)

// What can bring those up, or change them, under a press that's on its way.
pub type Change = ending_shown | line_pressed | hint_shown

data Press {
  began: F64 = 0.0,
  ended: F64 = 0.0,
  place: Point = Point {},
  button: browser.Element? = none,

  // The undo whose row or marker it began on.
  undo: Move? = none,

  // When something else was last pressed in this place, if nowhere else has been pressed since.
  uncovered: F64? = none,
}

var changed_at = Map<Change, F64>()

// The presses that are being held, by their pointers.
var held = Map<Int, Press>()

// The press that last began or ended, which is the one that a click belongs to.
var latest = Press {}

pub fn note(change: Change) { @changed_at[change] = window.performance.now() }

// The page reports every press, since a tap's click goes to whatever is there when the finger
// lifts. So does each dialog, whose presses the page doesn't hear.
pub fn hear_down(down: PointerEvent) { record(down, none) }

// A row or a marker reports a press in the page's place, since only it knows the undo.
pub fn hear_down_on(down: PointerEvent, undo: Move) {
  down.stop_propagation()
  record(down, undo)
}

fn record(down: PointerEvent, take undo: Move?) {
  place = Point { x: down.client_x, y: down.client_y }
  button = browser.event_of(down.handle)?.target?.as<browser.Element>()?.closest("button")
  uncovered = if (place - @latest.place).length() > fingertip {
    none
  } else if button == @latest.button {
    @latest.uncovered
  } else {
    @latest.ended
  }

  @latest = Press { began: down.time_stamp, place, button, undo, uncovered }
  @held[down.id] = @latest
}

pub fn hear_up(up: PointerEvent) {
  press = @held.swap_remove(up.id) else @latest
  @latest = Press { ..press, ended: up.time_stamp }
}

// The press that made a click. There's none if Enter, Space or a screen reader did, and those don't
// wait. A screen reader's may look like a mouse's, except that no pointer has just been pressed.
fn press_of(click: PointerEvent) -> Press? {
  is_from_a_pointer = click.click_count != 0 or click.touch or click.pen
  follows_a_press = click.time_stamp <= max(@latest.began, @latest.ended) + longest_click_delay
  if is_from_a_pointer and follows_a_press { @latest } else { none }
}

// A time that's before the change is too soon as well.
fn is_too_soon(time: F64, change: F64?) -> Bool {
  change is some(then) and time <= then + time_to_notice
}

fn is_hint_too_new(time: F64) -> Bool { is_too_soon(time, @changed_at.get(:hint_shown)) }

// What each control waits for. Those that can lose play also wait once a press has uncovered them.
fn began_too_soon(press: Press, control: Control) -> Bool {
  is_just_uncovered = is_too_soon(press.began, press.uncovered)
  match control {
    :ending_card => is_just_uncovered or is_too_soon(press.began, @changed_at.get(:ending_shown))
    :play_from_here => is_just_uncovered or is_too_soon(press.began, @changed_at.get(:line_pressed))
    :begin_match => is_just_uncovered
    :undo(_) => is_hint_too_new(press.began)
  }
}

pub fn is_meant(click: PointerEvent, control: Control) -> Bool {
  press = press_of(click) else return true

  // A press that began on one undo is never meant for another.
  if control is :undo(move) and press.undo is some(first) and first != move { return false }
  not began_too_soon(press, control)
}

// A press that began too soon mustn't take the focus, or Enter would then carry it out.
pub fn keep_the_focus(mousedown: PointerEvent, control: Control) {
  if press_of(mousedown) is some(press) and began_too_soon(press, control) {
    mousedown.prevent_default()
  }
}

// A pointer whose press would be ignored doesn't preview an undo either, so the hint stays in view.
pub fn may_preview(pointer: PointerEvent) -> Bool {
  not is_hint_too_new(@held.get(pointer.id)?.began else pointer.time_stamp)
}

// A hint changes the markers and can scroll the page, so a press that began on an undo may end on
// anything. This stops it before it gets there.
pub fn stop_overtaken_presses(page: HTMLElement) {
  page.on_mousedown(event => if is_overtaken(event) { event.prevent_default() }, capture: true)
  page.on_click(event => if is_overtaken(event) { drop_click(event) }, capture: true)
}

fn is_overtaken(event: MouseEvent) -> Bool {
  event.detail > 0 and @latest.undo is not none and is_hint_too_new(@latest.began)
}

fn drop_click(click: MouseEvent) {
  click.stop_propagation()

  // A screen reader's click has no press of its own. If this one still looked overtaken, each of
  // those would be dropped too, until a pointer was next used.
  @latest.undo = none
}
