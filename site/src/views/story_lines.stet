// A story's moves, in the order that they happened.
import ../rules/scene { Move }
import ../search/forecast { Forecast }
import ../state/looking
import ../state/presses
import ../state/replaying
import ./scrolling
import ./words

pub view StorySoFar() {
  <h2>"The story so far"</h2>
  <p>"Each undo adds a line to its beginning. Press one to look back."</p>
  <ol class="story">
    for at, past in looking.retraced key looking.retraced.size - at {
      <li class={past.forecast.move.animal.side.name}>
        <Line undo={past.forecast} at={at}/>
      </li>
    }
    <Dawn/>
  </ol>
}

view Line(undo: Forecast, at: Int) {
  <button
    id="line-{at}"
    class="plain"
    aria-current={looking.at == at}
    on.click={
      presses.note(:line_pressed)
      looking.go_to(at)
      scrolling.show_with_the_snow("line-{at}")
    }
  >
    <span class="sentence">{words.sentence(undo.move)}</span>
    for setback in undo.setbacks key setback.animal {
      " "
      <small class="setback {setback.animal.side.name}">{words.setback(setback)}</small>
    }
    if replaying.reckoning?.true_undos.has(undo.move) == true {
      " "
      <small class="true-undo">"Really happened."</small>
    }
  </button>
}

// The lines that a replay hasn't reached are dimmed.
pub view StoryLines(moves: [Move], told: Int) {
  <ol class="story">
    for i, move in moves key i {
      <li class="sentence {move.animal.side.name}" class.untold={i >= told}>
        {words.sentence(move)}
      </li>
    }
    <Dawn/>
  </ol>
}

view Dawn() {
  <li class="dawn">"And then it was dawn."</li>
}
