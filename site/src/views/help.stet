import widgets/dialog
import widgets/shortcuts
import ../state/keys
import ./primer { Gaits }

pub view Help(on.close) {
  <dialog.Dialog class="help" aria-label="The rules" on.close={on.close()}>
    <h2 tabindex="-1" autofocus>"Reading the snow"</h2>
    <p>
      "The night is over, and only its tracks are left. Russet and Silver take turns to undo one move. The first side with three animals back in dens of its own color wins."
    </p>
    <div class="chapters">
      <section>
        <h3>"Walking back"</h3>
        <p>
          "A stride is the row of paws between two spots. An animal backs along strides whose toes point toward it, and erases them. It can use anyone's prints if they fit its gait, so you can use up a trail that your rival needs."
        </p>
        <Gaits/>
        <p>"Nobody may stop on another animal. A den holds any number of its own side."</p>
        <h3>"Running out"</h3>
        <p>
          "You have to undo a move if you can, and otherwise you wait. If neither side can, the one with more animals home wins."
        </p>
      </section>
      <section>
        <h3>"Pounces"</h3>
        <p>
          "A ring of fur marks where a hare was caught. Only the other side's fox or stoat can step on to it, and has to stop there. Its next undo is the pounce: it leaps to any open spot two away, and the hare is back in play for its own side."
        </p>
        <h3>"Possible pasts"</h3>
        <p>
          "Point at any animal to see its shortest way home. “3 to go” counts the undos on that way, if nobody stands in it."
        </p>
        <p>
          "“Cut off” and “dead end” mean that the animal has no way home as the snow now lies. It can get one again when another animal undoes a pounce."
        </p>
        <h3>"Keys"</h3>
        <shortcuts.Sheet commands={keys.standing_commands}/>
        <p>"Press a marker's digit or letter to see that undo, and again to make it."</p>
      </section>
    </div>
    <button class="primary" on.click={on.close()}>"Back to the snow"</button>
  </dialog.Dialog>
}
