// The snowfield, as a stack of canvases.
import browser
import ../picture/brush
import ../picture/scenery
import ../picture/board { Tableau }
import ../state/game

pub view Field() {
  <div class="field">
    <canvas aria-hidden="true" on.mount={await keep_scenery_painted(element)}></canvas>
    <canvas
      id="board"
      role="img"
      aria-label="The snowfield"
      on.mount={await keep_board_drawn(element)}
    ></canvas>
  </div>
}

fn keep_scenery_painted(canvas: HTMLCanvasElement) {
  pen = canvas.get_context("2d") else return
  loop {
    if brush.fit(canvas, pen) { scenery.paint(pen) }
    _ = await Window.next_frame()
  }
}

fn keep_board_drawn(canvas: HTMLCanvasElement) {
  pen = canvas.get_context("2d") else return
  loop {
    now = await Window.next_frame()
    _ = brush.fit(canvas, pen)
    brush.wipe(pen)
    if game.duel is some(duel) { board.draw(pen, Tableau { scene: duel.scene }, now / 1000.0) }
  }
}
