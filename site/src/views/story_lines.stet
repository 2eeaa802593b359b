// A story's moves, in the order that they happened.
import ../rules/scene { Move }
import ./words

pub view StorySoFar(moves: [Move]) {
  <h2>"The story so far"</h2>
  <p>"Each undo adds a line to its beginning."</p>
  <StoryLines moves={moves} told={moves.size}/>
}

// The lines that a replay hasn't reached are dimmed.
pub view StoryLines(moves: [Move], told: Int) {
  <ol class="story">
    for i, move in moves key i {
      <li class={move.animal.side.name} class.untold={i >= told}>{words.sentence(move)}</li>
    }
    <li class="dawn">"And then it was dawn."</li>
  </ol>
}
