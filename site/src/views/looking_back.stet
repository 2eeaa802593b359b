// The undo that's being looked back at, and the ways to go on from it.
import icons { Icon }
import ../rules/scene { Move }
import ../state/looking
import ./guarded_button { GuardedButton }
import ./scrolling
import ./words

pub view LookingBack(undo: Move) {
  task follow_the_line {
    restart on looking.at

    scrolling.show_with_the_snow("line-{looking.at else return}")
  }

  <section class="looking-back {undo.animal.side.name}" aria-label="Looking back">
    <p aria-live="polite">
      <b>{undo.animal.title}</b> " " <span class="route">{words.route(undo)}</span>
    </p>
    <div class="controls">
      <button class="icon" aria-label="The undo before" on.click={looking.step_to_earlier()}>
        <Icon name={icons.chevron_left}/>
      </button>
      <button class="icon" aria-label="The undo after" on.click={looking.step_to_later()}>
        <Icon name={icons.chevron_right}/>
      </button>
      <button on.click={looking.stop()}>"Back to now"</button>
      if looking.can_play_from_here {
        <GuardedButton command={:play_from_here}>"Play from here"</GuardedButton>
      }
    </div>
  </section>
}
