// How long things take to show.
import ../rules/scene { Move }

pub fn prefers_stillness() -> Bool { Window.matches_media("(prefers-reduced-motion: reduce)") }

// Calls `show` on each frame with the share of a move that has gone by, until it's over.
pub fn animate(move: Move, show: fn(F64)) {
  if prefers_stillness() { return await sleep(400ms) }

  milliseconds = if move.victim is none { 300.0 + 230.0 * F64(move.prints.size) } else { 950.0 }
  start = await Window.next_frame()
  loop {
    share = (await Window.next_frame() - start) / milliseconds
    if share >= 1.0 { return }

    // This eases in and out.
    show(share * share * (3.0 - 2.0 * share))
  }
}
