// Shows an undo. It takes effect at once, and the match then waits while its animal walks back.
import ../picture/poses { Motion }
import ../rules/scene { Move }
import ./sounds
import ./timing

pub var motion: Motion? = none

pub fn start(move: Move) { @motion = Motion { move, progress: 1.0 } }
pub fn stop() { @motion = none }

task walk_back {
  run while @motion is not none

  move = @motion?.move else return
  sounds.play_undo(move)
  await timing.animate(move, share => @motion = Motion { move, progress: 1.0 - share })
  stop()
}
