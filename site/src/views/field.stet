// The snowfield, as a stack of canvases.
import browser
import ../picture/board { Tableau }
import ../picture/brush
import ../picture/layout { Point }
import ../picture/scenery
import ../picture/targets { Target }
import ../picture/weather
import ../state/game
import ../state/looking
import ../state/person
import ../state/picking
import ../state/presses
import ../state/replaying
import ../state/rewinding
import ../state/timing

live darkness = if game.duel is some(duel) {
  weather.darkness(replaying.scene else looking.shown_scene else duel.scene, duel.opening)
} else {
  0.0
}

// The panel has a button for everything that can be clicked here.
pub view Field() {
  <div class="field" role="img" aria-label="The snowfield" on.pointerdown={begin_press(event)}>
    <canvas aria-hidden="true" on.mount={await keep_scenery_painted(element)}></canvas>
    <div class="night" style.opacity="{@darkness}"></div>
    <canvas
      id="board"
      role="presentation"
      class.pointing={picking.pointed is not none}
      on.mount={await keep_board_drawn(element)}
      on.pointermove={if is_mouse(event) { picking.hover(event, target_of(event)) }}
      on.pointerleave={if is_mouse(event) { picking.point_to(none) }}
      on.click={end_press(event)}
    ></canvas>
    <canvas class="snowfall" aria-hidden="true" on.mount={await keep_snowing(element)}></canvas>
  </div>
}

// Only a mouse is sure to hover. Anything else may come and go with each tap.
fn is_mouse(event: PointerEvent) -> Bool { not event.touch and not event.pen }

fn target_of(event: PointerEvent) -> Target? {
  picking.target_at(Point { x: event.x, y: event.y } * (layout.width / event.width))
}

fn begin_press(event: PointerEvent) {
  some(:undo(move)) = target_of(event) else return
  presses.hear_down_on(event, move)

  // A mouse that came to rest here while a hint was new hasn't yet pointed at it.
  if is_mouse(event) and picking.hinted is not none { picking.hover(event, :undo(move)) }
}

fn end_press(event: PointerEvent) {
  target = target_of(event)
  if target is some(:undo(move)) and not presses.is_meant(event, :undo(move)) { return }
  picking.press(target)
}

fn tableau() -> Tableau? {
  if replaying.scene is some(scene) { return Tableau { scene, motion: replaying.motion } }
  if looking.past is some(past) {
    return Tableau {
      scene: past.scene,
      next: past.forecast,
      picked: picking.picked,
      way: picking.shown_way,
    }
  }

  duel = try game.duel
  Tableau {
    scene: duel.scene,
    motion: rewinding.motion,
    latest: duel.undone.first(),
    ready: person.choices.map(move => move.animal),
    picked: picking.picked,
    offers: picking.offers,
    preview: picking.preview,
    way: picking.shown_way,
  }
}

fn keep_scenery_painted(canvas: HTMLCanvasElement) {
  pen = brush.pen_of(canvas) else return
  loop {
    if brush.fit(canvas, pen) { scenery.paint(pen) }
    _ = await Window.next_frame()
  }
}

fn keep_board_drawn(canvas: HTMLCanvasElement) {
  pen = brush.pen_of(canvas) else return
  loop {
    now = await Window.next_frame()
    _ = brush.fit(canvas, pen)
    brush.wipe(pen)
    seconds = if timing.prefers_stillness() { 0.0 } else { now / 1000.0 }
    if tableau() is some(shown) { board.draw(pen, shown, seconds, canvas.client_width) }
  }
}

fn keep_snowing(canvas: HTMLCanvasElement) {
  pen = brush.pen_of(canvas) else return
  var seconds = 0.0, last_frame = await Window.next_frame()
  loop {
    now = await Window.next_frame()
    seconds += pace_of_time() * min(now - last_frame, 50.0) / 1000.0
    last_frame = now
    _ = brush.fit(canvas, pen)
    brush.wipe(pen)
    weather.draw_snow(pen, seconds)
  }
}

// Time drifts backward during a match, rushes back during an undo, and runs forward in a replay.
fn pace_of_time() -> F64 {
  if replaying.showing is not none { return 2.0 }
  if rewinding.motion is none { -0.5 } else { -6.0 }
}
