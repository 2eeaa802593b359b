// Once a match is over, plays a story forward by the forward rules.
import worker
import ../night/snowfield
import ../picture/poses { Motion }
import ../rules/scene { Scene }
import ../rules/story { Story, replay }
import ./game
import ./timing

pub table Telling | title: Str {
  ours            | "Your story"
  truth           | "What really happened"
}

// `played` is how many of the story's moves have been made.
pub data Showing { telling: Telling, story: Story, played: Int = 0 }

pub var showing: Showing? = none
pub var motion: Motion? = none

pub live scene: Scene? = if @showing is some(shown) {
  replay(shown.story.start, shown.story.moves[..shown.played])
} else {
  none
}

pub action show(telling: Telling) {
  restart if running

  // The true story would give a player an unfair hint.
  if game.outcome is none { return }
  field = game.setup.field
  story = match telling {
    :ours => game.duel?.story() else return
    :truth => await worker.run(() => snowfield.true_story(field)) else snowfield.true_story(field)
  }

  @showing = Showing { telling, story }
  play()
}

// At the end of the story, this starts it again.
pub action play() {
  restart if running

  shown = copy @showing else return
  moves = shown.story.moves
  first = if shown.played == moves.size { 0 } else { shown.played }
  go_to(first)
  for i in first..moves.size {
    await timing.animate(moves[i], share => @motion = Motion { move: moves[i], progress: share })
    go_to(i + 1)
  }
}

pub fn pause_at(played: Int) {
  play.stop()
  go_to(played)
}

fn go_to(played: Int) {
  @motion = none
  if edit @showing is some(shown) { shown.played = played }
}

pub fn close() {
  show.stop()
  play.stop()
  @showing = none
  @motion = none
}

// Looking back can begin while the true story is still being fetched.
task close_when_the_match_changes {
  restart on game.duel, game.looking_at

  close()
}
