// The keyboard's shortcuts.
import widgets/shortcuts { Command }
import ../picture/targets { marker_labels }
import ../rules/animals { Species }
import ./game
import ./hinting
import ./looking
import ./person
import ./picking

pub type Shortcut =
  | pick(Species)
  | press(offer: Int)
  | let_go
  | take_back
  | hint
  | earlier
  | later
  | back_to_now

pub const standing_commands: List<Command<Shortcut>> = [
  Command { id: Shortcut.pick(:fox), label: "Pick your fox", keys: "f" },
  Command { id: Shortcut.pick(:stoat), label: "Pick your stoat", keys: "s" },
  Command { id: Shortcut.pick(:hare), label: "Pick your next hare", keys: "h" },
  Command { id: Shortcut.let_go, label: "Let go", keys: "escape" },
  Command { id: Shortcut.take_back, label: "Take back", keys: "backspace" },
  Command { id: Shortcut.hint, label: "Hint", keys: "?" },
]

pub const looking_commands: List<Command<Shortcut>> = [
  Command { id: Shortcut.earlier, label: "The undo before", keys: "left" },
  Command { id: Shortcut.later, label: "The undo after", keys: "right" },
  Command { id: Shortcut.back_to_now, label: "Back to now", keys: "escape" },
]

// The first command that wants a key gets it.
live commands = if looking.at is none {
  standing_commands + @marker_commands
} else {
  looking_commands + standing_commands
}

live marker_commands = List.filled_by(picking.offers.size, i => {
  label = marker_labels[i]
  Command { id: Shortcut.press(i), label: "Marker {label}", keys: label.lower_ascii() }
})

var listener = shortcuts.Listener()

pub fn hear(event: KeyEvent) {
  // A key that's held down mustn't count as its second press.
  if event.repeat { return }
  match @listener.press(event, @commands) else return {
    :pick(species) => pick_next(species)
    :press(offer) => picking.press(:undo(picking.offers[offer].move))
    :let_go => picking.pick(none)
    :take_back => game.take_back()
    :hint => hinting.ask()
    :earlier => looking.step_to_earlier()
    :later => looking.step_to_later()
    :back_to_now => looking.stop()
  }
}

fn pick_next(species: Species) {
  ready = person.choices.map(move => move.animal).filter(animal => animal.species == species)
  after_picked = if picking.picked is some(animal) { Int(animal) + 1 } else { 0 }
  picking.pick(ready.first_where(animal => Int(animal) >= after_picked) else ready.first())
}
