// Asks the Elder what it would do in a person's place.
import worker
import ../search/opponent
import ./game
import ./person
import ./picking

pub live can_ask = not person.choices.is_empty()

pub action ask() {
  skip if running

  if not @can_ask { return }

  // The worker is sent the scene and the side, and nothing else.
  scene = game.duel?.scene else return
  side = game.duel?.turn else return
  found = await worker.run(() => opponent.hint(scene, side)) else opponent.hint(scene, side)
  hint = found else panic("the side whose turn it is has an undo")
  if person.accept_hint(hint) { picking.show_hint(hint.move) }
}

task drop_a_late_hint {
  restart on game.duel, @can_ask

  ask.stop()
}
