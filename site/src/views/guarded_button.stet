// A button that ignores stray presses. To add one, give it a case of Command.
import ../rules/scene { Move }
import ../state/game
import ../state/looking
import ../state/person
import ../state/presses { Control }
import ../state/replaying { Telling }
import ../state/saving { Setup }

// These are cases, and not handlers, so that app.stet's claim can follow a press to what it does.
pub type Command =
  | replay(Telling)
  | take_back
  | rematch
  | fresh_snow
  | play_from_here
  | begin_match
  | undo(Move)

pub view GuardedButton(command: Command, children: view(), ...button) {
  <button
    on.mousedown={presses.keep_the_focus(event, control_of(command))}
    on.click={
      if presses.is_meant(event, control_of(command)) {
        carry_out(command)
      } else {
        event.prevent_default()
      }
    }
    ...
  >
    children()
  </button>
}

fn control_of(command: Command) -> Control {
  match command {
    :replay(_) | :take_back | :rematch | :fresh_snow => :ending_card
    :play_from_here => :play_from_here
    :begin_match => :begin_match
    :undo(move) => :undo(move)
  }
}

fn carry_out(command: Command) {
  match command {
    :replay(telling) => replaying.show(telling)
    :take_back => game.take_back()
    :rematch => game.start(game.setup)
    :fresh_snow => game.start(Setup { ..game.setup, field: game.random_field() })
    :play_from_here => looking.play_from_here()
    :undo(move) => person.undo(move)

    // The click goes on to submit its form.
    :begin_match => {}
  }
}
