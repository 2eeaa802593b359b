import ./rules/animals { Side }
import ./rules/duel { Duel }
import ./state/game
import ./state/picking
import ./views/field { Field }
import ./views/new_match { NewMatch }
import ./views/offers { Offers }
import ./views/primer { Primer }
import ./views/roster { Roster }
import ./views/status { Status }
import ./views/story_lines { StoryLines }

view Page() {
  var is_setting_up = false

  <main class="dark">
    <header class="masthead"><h1>"Back Along the Footprints"</h1></header>
    <div class="stage"><Field/></div>
    <aside tabindex="-1">
      if game.duel is some(duel) {
        <Match duel={duel}/>
      } else {
        <p class="details">"The snow is settling…"</p>
      }
      <footer class="row">
        <span class="field-number">"Snowfield {game.setup.field}"</span>
        <button class="ghost" on.click={@is_setting_up = true}>"New match"</button>
      </footer>
    </aside>
    if @is_setting_up { <NewMatch on.close={@is_setting_up = false}/> }
  </main>
}

view Match(duel: Duel) {
  <Status duel={duel}/>
  for side in Side.all { <Roster side={side} scene={duel.scene}/> }
  <div class="details">
    if picking.picked is some(animal) {
      <Offers animal={animal} scene={duel.scene}/>
    } else if duel.undone.is_empty() {
      <Primer/>
    } else {
      <StoryLines moves={duel.undone}/>
    }
  </div>
}
