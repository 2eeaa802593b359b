import browser
import icons { Icon }
import ./state/contest { Contest }
import ./state/game
import ./state/keys
import ./state/looking
import ./state/presses
import ./state/replaying
import ./state/sounds
import ./views/ending { Ending }
import ./views/field { Field }
import ./views/help { Help }
import ./views/new_match { NewMatch }
import ./views/panel { Panel }

// No handler can get round a contest's rules by making another with the undos that it wants.
claim never uses Contest.resume except [game.open]

// Wherever a button drops undos back to an earlier scene, it first asks whether its press was
// meant.
claim before game.play_from(_) { presses.is_meant returned true }

view Page() {
  var is_setting_up = false
  var is_helping = false

  <main
    class="dark"
    on.keydown={keys.hear(event)}
    on.pointerdown={presses.hear_down(event)}
    on.pointerup={presses.hear_up(event)}
    on.pointerleave={presses.hear_up(event)}
    on.mount={presses.stop_overtaken_presses(element)}
  >
    <header id="top" class="masthead"><h1>"Back Along the Footprints"</h1></header>
    <div class="stage">
      <Field/>
      if game.duel is some(duel)
          and replaying.reckoning is some(reckoning)
          and replaying.showing is none
          and looking.at is none {
        <Ending duel={duel} reckoning={reckoning} is_covered={@is_helping or @is_setting_up}/>
      }
    </div>
    <aside tabindex="-1">
      if game.duel is some(duel) {
        <Panel duel={duel}/>
      } else {
        <p class="details">"The snow is settling…"</p>
      }
      <footer class="row">
        <span class="field-number">"Snowfield {game.setup.field}"</span>
        <button
          class="ghost icon"
          aria-label={if sounds.is_on { "Mute" } else { "Unmute" }}
          on.click={sounds.toggle()}
        >
          <Icon name={if sounds.is_on { icons.volume_2 } else { icons.volume_x }}/>
        </button>
        <button class="ghost" on.click={@is_helping = true}>"How to play"</button>
        <button class="ghost" on.click={@is_setting_up = true}>"New match"</button>
      </footer>
    </aside>
    if @is_helping { <Help on.close={@is_helping = false}/> }
    if @is_setting_up { <NewMatch on.close={@is_setting_up = false}/> }
  </main>
}
