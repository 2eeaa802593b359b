// Puts animals, moves and forecasts into words.
import ../rules/animals { Animal, Species, is_den }
import ../rules/duel { homes_to_win }
import ../rules/grid { Spot }
import ../rules/scene { Move, Scene }
import ../search/forecast { Forecast, Setback }
import ../search/ways { way_home }
import ../state/contest { Assists }

pub table gait(species: Species) -> Str {
  :fox   => "Trots one to three strides, in a straight line."
  :stoat => "Weaves one to three strides, turning at every spot."
  :hare  => "Bounds exactly two strides, over any animal or pounce mark."
}

table past_tense(species: Species) -> Str {
  :fox   => "trotted"
  :stoat => "wove"
  :hare  => "bounded"
}

pub fn full_name(animal: Animal) -> Text { "{animal.title} the {animal.species.name}" }

pub fn standing(scene: Scene, animal: Animal) -> Text {
  if scene.is_home(animal) { return "home" }
  if scene.place(animal).is_caught { return "caught" }
  way = way_home(scene, animal) else return "cut off"
  "{way.size} to go"
}

// The true story begins with more animals home than a match ever has.
pub fn score(homes: Int) -> Text {
  if homes > homes_to_win { "{homes} home" } else { "{homes} of {homes_to_win} home" }
}

// This names the direction of a stride or a pounce.
fn direction(from: Spot, to: Spot) -> Text {
  (start, end) = (grid.offsets[from], grid.offsets[to])
  south = end.row - start.row
  east = 2 * (end.column - start.column) + south
  vertical = if south > 0 { "south" } else { "north" }
  sideways = if east > 0 { "east" } else { "west" }
  if south == 0 { return sideways }
  if east == 0 { return vertical }
  if east.abs() == south.abs() {
    "{vertical}-{sideways}"
  } else {
    "{sideways}-{vertical}-{sideways}"
  }
}

// An undo, in the direction that the animal will go.
pub fn route(move: Move) -> Text {
  if move.victim is not none { return "Leap {direction(move.to, move.from)}" }
  turns = move.prints.reversed().map(print => print.heading.opposite().name.replace("_", "-"))
  if turns.size > 1 and turns.all(turn => turn == turns[0]) {
    return "Back {turns[0]}, {turns.size} strides"
  }

  "Back {turns.join(", ")}"
}

pub fn outlook(offer: Forecast) -> Text {
  way = offer.way else return "dead end"
  if way.is_empty() { "home" } else { "{way.size} to go" }
}

pub fn setback(suffered: Setback) -> Text {
  name = suffered.animal.title
  if suffered.delay is some(delay) { "Delays {name} by {delay}." } else { "Cuts off {name}." }
}

// A move as a line of the story.
pub fn sentence(move: Move) -> Text {
  name = move.animal.title
  if move.victim is some(victim) { return "{name} pounced on {victim.title}." }
  setting_out = if is_den(move.from) { "left the den and " } else { "" }
  "{name} {setting_out}{past_tense(move.animal.species)} {move.prints.size.with_noun("stride", "strides")}."
}

pub fn owning_up(assists: Assists) -> Text? {
  var counts = List<Text>()
  if assists.take_backs > 0 {
    counts.push(assists.take_backs.with_noun("take-back", "take-backs"))
  }

  if assists.hints > 0 { counts.push(assists.hints.with_noun("hint", "hints")) }
  if counts.is_empty() { none } else { "With {counts.join(" and ")}." }
}
