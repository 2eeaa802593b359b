// The match that's being played.
import worker
import ../night/snowfield
import ../rules/duel { Duel }

// This is none while a field is being made.
pub var duel: Duel? = none

task open_field {
  opening = await worker.run(() => snowfield.opening(1)) else snowfield.opening(1)
  @duel = Duel(opening)
}
