// The computer's turn.
import worker
import ../search/opponent
import ./game

pub live has_the_turn = game.at_rest?.is_computers_turn() == true and not game.is_over

task take_the_turn {
  run while @has_the_turn

  // A pause lets the last undo sink in.
  await sleep(500ms)

  // The worker is sent the scene and the skill. It isn't even told the field's number.
  scene = game.duel?.scene else return
  skill = game.setup.rival else return
  found = await worker.run(() => opponent.reply(scene, skill)) else opponent.reply(scene, skill)
  reply = found else panic("the side whose turn it is has an undo")
  if not game.accept_reply(reply) { panic("this task stops if the match changes") }
}
