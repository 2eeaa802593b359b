// Once a match is over, compares it with what really happened, and plays either story forward.
import worker
import ../night/snowfield
import ../picture/poses { Motion }
import ../rules/reckoning { Reckoning, reckon }
import ../rules/scene { Scene }
import ../rules/story { Story, replay }
import ./game
import ./looking
import ./timing

pub table Telling | title: Str {
  ours            | "Your story"
  truth           | "What really happened"
}

// `played` is how many of the story's moves have been made.
pub data Showing { telling: Telling, story: Story, played: Int = 0 }

pub var showing: Showing? = none
pub var motion: Motion? = none

pub live scene: Scene? = if @showing is some(shown) {
  replay(shown.story.start, shown.story.moves[..shown.played])
} else {
  none
}

// What really happened. Nothing of it leaves this file before the match is over.
var night: Story? = none

// This has the match's final result. It waits for this field's night, so no win is first shown as a
// draw.
pub live reckoning: Reckoning? = if game.is_over
    and game.duel is some(duel)
    and @night is some(night) {
  reckon(duel, night)
} else {
  none
}

// The costliest fields take seconds, so this is done during the match, and its ending needn't wait.
task fetch_the_night {
  run while game.duel is not none
  restart on game.setup.field

  field = game.setup.field
  @night = await worker.run(() => snowfield.true_story(field)) else snowfield.true_story(field)
}

pub fn show(telling: Telling) {
  // The true story would give a player an unfair advantage.
  if @reckoning is none { return }
  story = match telling {
    :ours => game.duel?.story() else return
    :truth => @night else return
  }

  @showing = Showing { telling, story }
  play()
}

// At the end of the story, this starts it again.
pub action play() {
  restart if running

  shown = copy @showing else return
  moves = shown.story.moves
  first = if shown.played == moves.size { 0 } else { shown.played }
  go_to(first)
  for i in first..moves.size {
    await timing.animate(moves[i], share => @motion = Motion { move: moves[i], progress: share })
    go_to(i + 1)
  }
}

pub fn pause_at(played: Int) {
  play.stop()
  go_to(played)
}

fn go_to(played: Int) {
  @motion = none
  if edit @showing is some(shown) { shown.played = played }
}

pub fn close() {
  play.stop()
  @showing = none
  @motion = none
}

task close_when_the_match_changes {
  restart on game.duel, looking.at

  close()
}
