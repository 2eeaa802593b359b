import widgets/dialog
import ../state/game
import ../state/presses
import ../state/saving { Setup }
import ../search/opponent { Skill }
import ../night/snowfield { FieldNumber }
import ./guarded_button { GuardedButton }

table description(skill: Skill) -> Str {
  :cub     => "Follows its nose."
  :tracker => "Thinks about your reply."
  :elder   => "Reads several turns into the past."
}

pub view NewMatch(on.close) {
  var rival = game.setup.rival
  var field: FieldNumber? = game.random_field()

  fn begin() {
    game.start(Setup { field: @field else return, rival: @rival })
    on.close()
  }

  <dialog.Dialog
    aria-label="Set up a match"
    on.pointerdown={presses.hear_down(event)}
    on.pointerup={presses.hear_up(event)}
    on.close={on.close()}
  >
    <h2>"A new match"</h2>
    <form on.submit={begin()}>
      <fieldset>
        <legend>"Who plays Silver?"</legend>
        for skill in Skill.all {
          <label>
            <input
              type="radio"
              name="rival"
              id={skill.name}
              checked={@rival == skill}
              on.change={@rival = skill}
            />
            "The {skill.title}"
            <small>{description(skill)}</small>
          </label>
        }
        <label>
          <input
            type="radio"
            name="rival"
            id="friend"
            checked={@rival is none}
            on.change={@rival = none}
          />
          "A friend"
          <small>"Take turns on this screen."</small>
        </label>
      </fieldset>
      <label>
        "Snowfield"
        <input id="field" inputmode="numeric" value={edit @field}/>
        <small>"From 1 to 9999. A number always gives the same tracks."</small>
      </label>
      <footer>
        <button type="button" on.click={on.close()}>"Cancel"</button>
        <GuardedButton command={:begin_match} class="primary" disabled={@field is none}>
          "Begin"
        </GuardedButton>
      </footer>
    </form>
  </dialog.Dialog>
}
