// The moves that have been undone, told in the order that they happened.
import ../rules/scene { Move }
import ./words

pub view StoryLines(moves: [Move]) {
  <h2>"The story so far"</h2>
  <p>"Each undo adds a line to its beginning."</p>
  <ol class="story">
    for i, move in moves key i {
      <li class={move.animal.side.name}>{words.sentence(move)}</li>
    }
    <li class="dawn">"And then it was dawn."</li>
  </ol>
}
