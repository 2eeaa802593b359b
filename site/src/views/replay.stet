// The controls and the lines of a story that's being played forward.
import icons { Icon }
import ../state/replaying { Showing }
import ./story_lines { StoryLines }

pub view ReplayControls(showing: Showing) {
  <div class="controls">
    <button
      class="icon"
      autofocus
      aria-label={if replaying.play.running { "Pause" } else { "Play" }}
      on.click={
        if replaying.play.running { replaying.pause_at(showing.played) } else { replaying.play() }
      }
    >
      <Icon name={if replaying.play.running { icons.pause } else { icons.play }}/>
    </button>
    <input
      type="range"
      aria-label="Moves played"
      min="0"
      max={showing.story.moves.size}
      value={showing.played}
      on.input={replaying.pause_at(value)}
    />
    <button on.click={replaying.close()}>"Done"</button>
  </div>
}

// This is about how many pixels each line of a story takes.
const line_height = 25

pub view ReplayLines(showing: Showing) {
  task follow_the_story {
    restart on showing.played

    Window.scroll("details", 0, max(0, showing.played - 3) * line_height)
  }

  <h2>{showing.telling.title}</h2>
  <StoryLines moves={showing.story.moves} told={showing.played}/>
}
