// The animal that's been picked, with a button for each of its undos.
import ../picture/targets { marker_labels }
import ../rules/animals { Animal }
import ../rules/readings
import ../rules/scene { Scene }
import ../search/forecast { Forecast }
import ../state/game
import ../state/hinting
import ../state/picking
import ../state/presses
import ./guarded_button { GuardedButton }
import ./scrolling
import ./words

pub view Offers(animal: Animal, scene: Scene) {
  task follow_a_hint {
    run while picking.hinted is not none and not hinting.ask.running

    scrolling.show_with_the_snow("hinted")
  }

  <section class="offers {animal.side.name}">
    <h2>{words.full_name(animal)}</h2>
    <p>{situation(animal, scene)}</p>
    <ol>
      for i, offer in picking.offers key offer.move {
        <li on.pointerdown={presses.hear_down_on(event, offer.move)}>
          <Offer offer={offer} label={marker_labels[i]}/>
        </li>
      }
    </ol>
  </section>
}

fn situation(animal: Animal, scene: Scene) -> Text {
  if scene.is_home(animal) { return "Safe in the den." }
  if scene.place(animal).is_caught {
    return "Comes back if {animal.side.rival().title}'s fox or stoat undoes the pounce."
  }

  move = readings.undos_of(scene, animal).first()
    else return "{words.gait(animal.species)} No such way leads here now."
  victim = move.victim else return words.gait(animal.species)
  "Can only undo the pounce, by leaping two spots. That brings back {victim.title}."
}

// A hint may bring this up under a mouse that's at rest, which then has to move to point at it.
view Offer(offer: Forecast, label: Str) {
  <GuardedButton
    command={:undo(offer.move)}
    class="plain"
    class.dead-end={offer.way is none}
    class.previewed={picking.preview == offer}
    on.pointerenter={if picking.hinted is none { picking.hover(event, :undo(offer.move)) }}
    on.pointermove={picking.hover(event, :undo(offer.move))}
    on.focus={picking.point_to(:undo(offer.move))}
    on.pointerleave={picking.point_to(none)}
  >
    <span class="marker">{label}</span>
    <span class="route">{words.route(offer.move)}</span>
    <span class="outlook">{words.outlook(offer)}</span>
    if picking.hinted == offer.move {
      <small id="hinted" class="hinted">"The Elder would choose this."</small>
    }
    for setback in offer.setbacks key setback.animal {
      <small class="setback {setback.animal.side.name}">{words.setback(setback)}</small>
    }
  </GuardedButton>
}
