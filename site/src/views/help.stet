import widgets/dialog
import widgets/shortcuts
import ../state/keys
import ../state/presses
import ./primer { Gaits }

pub view Help(on.close) {
  <dialog.Dialog
    class="help"
    aria-label="The rules"
    on.pointerdown={presses.hear_down(event)}
    on.pointerup={presses.hear_up(event)}
    on.close={on.close()}
  >
    <h2 tabindex="-1" autofocus>"Reading the snow"</h2>
    <p>
      "The night is over, and only its tracks are left. Russet and Silver take turns to undo one move. The first side with three animals back in dens of its own color wins."
    </p>
    <div class="chapters">
      <section>
        <h3>"Walking back"</h3>
        <p>
          "A stride is the row of paws between two spots. An animal backs along strides whose toes point toward it, and erases them. It can use anyone's prints if they fit its gait, so you can use up a trail that your rival needs."
        </p>
        <p>
          "On a small screen, each stride ends in an arrowhead. An animal backs against the arrows."
        </p>
        <Gaits/>
        <p>"Nobody may stop on another animal. A den holds any number of its own side."</p>
        <h3>"Running out"</h3>
        <p>
          "You have to undo a move if you can, and otherwise you wait. If neither side can, the one with more animals home wins. If they have as many, the one with more true undos wins, and if those are level too, it's a draw."
        </p>
        <h3>"True undos"</h3>
        <p>
          "An undo is true if that animal really made that whole move, along the same prints, at any point of the night. A pounce has to be from the same spot, on the same hare."
        </p>
        <p>
          "When the match ends, each true undo's line says “Really happened.”, and the ending counts them for each side. They only decide a match that would have been a draw."
        </p>
        <h3>"Pounces"</h3>
        <p>
          "A ring of fur marks where a hare was caught. Only the other side's fox or stoat can step on to it, and has to stop there. Its next undo is the pounce: it leaps to any open spot two away, and the hare is back in play for its own side."
        </p>
        <h3>"Possible pasts"</h3>
        <p>
          "Point at any animal to see its shortest way home. “3 to go” counts the undos on that way, if nobody stands in it."
        </p>
        <p>
          "“Cut off” and “dead end” mean that the animal has no way home as the snow now lies. It can get one again when another animal undoes a pounce."
        </p>
      </section>
      <section>
        <h3>"Looking back"</h3>
        <p>
          "The latest undo leaves a faint outline on the snow, and each line of the story says whom its undo delayed or cut off."
        </p>
        <p>
          "Press a line to see the scene just before that undo, and pick any animal there to see the way that it had. Looking changes nothing, and ends with “Back to now” or when the match changes."
        </p>
        <h3>"Second thoughts"</h3>
        <p>
          "“Take back” drops the latest undo that a person made, and the computer's since, even after the end. While you look back at a person's undo, “Play from here” returns to that scene, as one take-back. There's no redo."
        </p>
        <p>
          "“Hint” previews the undo that the Elder would make in your place, and leaves the choice to you. It only sees what's on the snow."
        </p>
        <p>"The ending counts your take-backs and hints. Asking twice in one turn counts once."</p>
        <h3>"Keys"</h3>
        <shortcuts.Sheet commands={keys.standing_commands}/>
        <p>"Press a marker's digit or letter to see that undo, and again to make it."</p>
        <p>"While you look back:"</p>
        <shortcuts.Sheet commands={keys.looking_commands}/>
      </section>
    </div>
    <button class="primary" on.click={on.close()}>"Back to the snow"</button>
  </dialog.Dialog>
}
