// The card that ends a match.
import ../rules/duel { Duel }
import ../rules/reckoning { Reckoning }
import ../state/game
import ../state/presses
import ./guarded_button { GuardedButton }
import ./portrait { Portrait }
import ./words

pub view Ending(duel: Duel, reckoning: Reckoning, is_covered: Bool) {
  task wait_to_be_seen {
    run while not is_covered

    presses.note(:ending_shown)
  }

  // A stray press between the buttons leaves the focus on "Play it forward" too.
  <section class="ending light" on.mousedown={presses.keep_the_focus(event, :ending_card)}>
    if reckoning.outcome is :won(side) | :ahead(side) | :truer(side) {
      <div class="winners">
        for animal in side.animals() {
          if duel.scene.is_home(animal) { <Portrait animal={animal}/> }
        }
      </div>
      <h2 class={side.name}>"{side.title} wins"</h2>
    } else {
      <h2>"A draw"</h2>
    }
    <p>"Between you, you've told a night of {duel.undone.size.with_noun("move", "moves")}."</p>
    <p class="true-undos">
      "True undos: Russet {reckoning.count(:russet)}, Silver {reckoning.count(:silver)}."
    </p>
    if words.owning_up(game.assists) is some(sentence) { <p class="assists">{sentence}</p> }
    <GuardedButton command={:replay(:ours)} class="primary" autofocus>
      "Play it forward"
    </GuardedButton>
    <GuardedButton command={:replay(:truth)}>"See what really happened"</GuardedButton>
    <div class="again">
      <GuardedButton command={:take_back} disabled={not game.can_take_back}>
        "Take back"
      </GuardedButton>
      <GuardedButton command={:rematch}>"Rematch"</GuardedButton>
      <GuardedButton command={:fresh_snow}>"Fresh snow"</GuardedButton>
    </div>
  </section>
}
