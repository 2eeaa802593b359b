// What stands beside the field during a match.
import ../rules/animals { Side }
import ../rules/duel { Duel }
import ../state/looking
import ../state/picking
import ../state/replaying
import ./looking_back { LookingBack }
import ./offers { Offers }
import ./primer { Primer }
import ./replay { ReplayControls, ReplayLines }
import ./roster { Roster }
import ./second_thoughts { SecondThoughts }
import ./status { Status }
import ./story_lines { StorySoFar }

pub view Panel(duel: Duel) {
  // Looking back can leave the story scrolled far from its latest line.
  task return_to_the_top {
    run while looking.at is none

    Window.scroll("details", 0, 0)
  }

  <SecondThoughts/>
  <Status duel={duel}/>
  if replaying.showing is some(showing) { <ReplayControls showing={showing}/> }
  if looking.past is some(past) { <LookingBack undo={past.forecast.move}/> }
  for side in Side.all {
    <Roster side={side} scene={replaying.scene else looking.shown_scene else duel.scene}/>
  }
  <div id="details" class="details">
    if replaying.showing is some(showing) {
      <ReplayLines showing={showing}/>
    } else if picking.picked is some(animal) and looking.at is none {
      <Offers animal={animal} scene={duel.scene}/>
    } else if duel.undone.is_empty() {
      <Primer/>
    } else {
      <StorySoFar/>
    }
  </div>
}
