// Looking back at the undos that have been made.
import ../rules/scene { Scene }
import ../search/forecast { Retraced, retrace }
import ./game

// This follows the match. It's a var so that each undo is only retraced once.
pub var retraced: List<Retraced> = []

// The place in the story of the undo that's being looked back at. The latest is at 0.
pub var at: Int? = none
pub live past: Retraced? = if @at is some(at) { @retraced.get(at) } else { none }
pub live shown_scene: Scene? = if @past is some(past) { past.scene } else { game.duel?.scene }

pub live can_play_from_here =
  @past is some(past) and game.contest?.is_by_hand(past.forecast.move) == true

// There's nothing to look at beyond either end of the story.
pub fn go_to(at: Int) {
  if 0 <= at < @retraced.size { @at = at }
}

pub fn step_to_earlier() { go_to((@at else return) + 1) }
pub fn step_to_later() { go_to((@at else return) - 1) }
pub fn stop() { @at = none }

pub fn play_from_here() { game.play_from(@at else return) }

task follow_the_match {
  restart on game.duel

  stop()
  if game.duel is some(duel) { @retraced = retrace(duel, @retraced) }
}
