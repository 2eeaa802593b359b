// A browser keeps one match, which all its tabs share.
import json { Json }
import storage
import ../night/snowfield { FieldNumber }
import ../rules/scene { Move }
import ../search/opponent { Skill }
import ./contest { Assists, Contest }

// The rival plays Silver. With none, two people share the screen.
pub data Setup { field: FieldNumber = 1, rival: Skill? = :tracker }
Setup is Json

// A saved match is restored by making its undos again, so it's held to the same rules.
pub data SavedMatch {
  setup: Setup = Setup {},
  undone: List<Move> = [],
  assists: Assists = Assists {},
}

SavedMatch is Json

// It raises `outside_change` when another tab has saved.
pub helper shared_match(on.outside_change) {
  live slot = storage.slot("match", SavedMatch {}, on.outside_change: on.outside_change())
  pub live value = @slot.value

  pub fn start(setup: Setup) { @slot.set(SavedMatch { setup }) }

  pub fn save(setup: Setup, played: Contest) {
    latest = SavedMatch { setup, undone: played.duel.undone, assists: played.assists }

    // A tab that was frozen may not have heard of a newer match, which mustn't be lost.
    known = copy @slot.value
    @slot.change(it => if it == known { it = copy latest })
  }
}

// Whether this is the match that's being played, with nothing new but a hint.
pub fn SavedMatch.only_adds_a_hint(self, setup: Setup, played: Contest) -> Bool {
  self == SavedMatch { setup, undone: played.duel.undone, assists: played.assists.with_hint() }
}
