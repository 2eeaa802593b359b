// Each number names a snowfield, which is the first night from that seed that makes a close match.
import random
import ../rules/animals { Side }
import ../rules/duel { Duel, homes_to_win }
import ../rules/scene { Scene }
import ../rules/story { Story, replay }
import ./rehearsal
import ./wander
import ./yardstick

pub const field_count = 9_999

// These are counted in undos.
const shortest_race = 9
const shortest_rehearsal = 16

pub type FieldNumber = Int where 1 <= it <= field_count, "Choose a number from 1 to 9999."

// The scene that a match opens on. The moves that led to it are thrown away.
pub fn opening(number: FieldNumber) -> Scene { ending_of(true_story(number)) }

pub fn true_story(number: FieldNumber) -> Story {
  var rng = random.new(number)
  loop {
    night = wander.imagine_night(edit rng) else continue
    ending = ending_of(night)
    if is_even(ending) and makes_a_close_match(ending) { return night }
  }
}

fn ending_of(night: Story) -> Scene {
  replay(night.start, night.moves) else panic("a night is made of legal moves")
}

fn is_even(scene: Scene) -> Bool {
  russet = race_length(scene, :russet) else return false
  silver = race_length(scene, :silver) else return false

  // Russet moves first, so it's never given the shorter race too.
  silver >= shortest_race and 0 <= russet - silver <= 1
}

// This is none if one of the survivors seems to be cut off, or just one undo from home.
fn race_length(scene: Scene, side: Side) -> Int? {
  var total = 0
  for animal in side.animals() {
    if scene.place(animal).is_caught { continue }
    length = try yardstick.undos_to_go(scene, animal)
    if length < 2 { return none }
    total += length
  }

  total
}

// A quick rehearsal has to show all that the game has: a pounce undone, a rival's trail used up,
// and a loser who's just one animal short.
fn makes_a_close_match(scene: Scene) -> Bool {
  var trial = Duel(scene), is_contested = false
  while trial.finish() is none {
    move = rehearsal.choose(trial.scene, trial.turn)
      else panic("a match that hasn't finished has an undo")
    is_contested = is_contested or yardstick.hinders_a_rival(trial.scene, move)
    if not trial.undo(move) { panic("the player only chooses allowed undos") }
  }

  is_contested
    and trial.undone.size >= shortest_rehearsal
    and trial.undone.any(move => move.victim is not none)
    and Side.all.sum(side => trial.scene.home_count(side)) == 2 * homes_to_win - 1
}
