// The end of a match, and the replays that follow it.
import icons { Icon }
import ../rules/duel { Duel }
import ../rules/reckoning { Reckoning }
import ../state/game
import ../state/presses
import ../state/replaying { Showing }
import ./guarded_button { GuardedButton }
import ./portrait { Portrait }
import ./story_lines { StoryLines }
import ./words

pub view Ending(duel: Duel, reckoning: Reckoning, is_covered: Bool) {
  task wait_to_be_seen {
    run while not is_covered

    presses.note(:ending_shown)
  }

  // A stray press between the buttons leaves the focus on "Play it forward" too.
  <section class="ending light" on.mousedown={presses.keep_the_focus(event, :ending_card)}>
    if reckoning.outcome is :won(side) | :ahead(side) | :truer(side) {
      <div class="winners">
        for animal in side.animals() {
          if duel.scene.is_home(animal) { <Portrait animal={animal}/> }
        }
      </div>
      <h2 class={side.name}>"{side.title} wins"</h2>
    } else {
      <h2>"A draw"</h2>
    }
    <p>"Between you, you've told a night of {duel.undone.size.with_noun("move", "moves")}."</p>
    <p class="true-undos">
      "True undos: Russet {reckoning.count(:russet)}, Silver {reckoning.count(:silver)}."
    </p>
    if words.owning_up(game.assists) is some(sentence) { <p class="assists">{sentence}</p> }
    <GuardedButton command={:replay(:ours)} class="primary" autofocus>
      "Play it forward"
    </GuardedButton>
    <GuardedButton command={:replay(:truth)}>"See what really happened"</GuardedButton>
    <div class="again">
      <GuardedButton command={:take_back} disabled={not game.can_take_back}>
        "Take back"
      </GuardedButton>
      <GuardedButton command={:rematch}>"Rematch"</GuardedButton>
      <GuardedButton command={:fresh_snow}>"Fresh snow"</GuardedButton>
    </div>
  </section>
}

pub view ReplayControls(showing: Showing) {
  <div class="controls">
    <button
      class="icon"
      autofocus
      aria-label={if replaying.play.running { "Pause" } else { "Play" }}
      on.click={
        if replaying.play.running { replaying.pause_at(showing.played) } else { replaying.play() }
      }
    >
      <Icon name={if replaying.play.running { icons.pause } else { icons.play }}/>
    </button>
    <input
      type="range"
      aria-label="Moves played"
      min="0"
      max={showing.story.moves.size}
      value={showing.played}
      on.input={replaying.pause_at(value)}
    />
    <button on.click={replaying.close()}>"Done"</button>
  </div>
}

// This is about how many pixels each line of a story takes.
const line_height = 25

pub view ReplayLines(showing: Showing) {
  task follow_the_story {
    restart on showing.played

    Window.scroll("details", 0, max(0, showing.played - 3) * line_height)
  }

  <h2>{showing.telling.title}</h2>
  <StoryLines moves={showing.story.moves} told={showing.played}/>
}
