// The keyboard's shortcuts.
import widgets/shortcuts { Command }
import ../picture/targets { marker_labels }
import ../rules/animals { Species }
import ./game
import ./picking

pub type Shortcut = pick(Species) | press(offer: Int) | let_go | take_back

pub const standing_commands: List<Command<Shortcut>> = [
  Command { id: Shortcut.pick(:fox), label: "Pick your fox", keys: "f" },
  Command { id: Shortcut.pick(:stoat), label: "Pick your stoat", keys: "s" },
  Command { id: Shortcut.pick(:hare), label: "Pick your next hare", keys: "h" },
  Command { id: Shortcut.let_go, label: "Let go", keys: "escape" },
  Command { id: Shortcut.take_back, label: "Take back", keys: "backspace" },
]

live commands = standing_commands + List.filled_by(picking.offers.size, i => {
  label = marker_labels[i]
  Command { id: Shortcut.press(i), label: "Marker {label}", keys: label.lower_ascii() }
})

var listener = shortcuts.Listener()

pub fn hear(event: KeyEvent) {
  // A key that's held down mustn't count as its second press.
  if event.repeat { return }
  match @listener.press(event, @commands) else return {
    :pick(species) => pick_next(species)
    :press(offer) => picking.press(:undo(picking.offers[offer].move))
    :let_go => picking.pick(none)
    :take_back => game.take_back()
  }
}

fn pick_next(species: Species) {
  ready = game.choices.map(move => move.animal).filter(animal => animal.species == species)
  after_picked = if picking.picked is some(animal) { Int(animal) + 1 } else { 0 }
  picking.pick(ready.first_where(animal => Int(animal) >= after_picked) else ready.first())
}
