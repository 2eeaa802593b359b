// The buttons for a player who has second thoughts.
import icons { Icon }
import ../state/game
import ../state/hinting

pub view SecondThoughts() {
  <div class="second-thoughts">
    <button id="take-back" disabled={not game.can_take_back} on.click={game.take_back()}>
      <Icon name={icons.undo_2}/>
      "Take back"
    </button>
    <button disabled={not hinting.can_ask} on.click={hinting.ask()}>
      <Icon name={icons.lightbulb}/>
      "Hint"
    </button>
  </div>
}
