// One side's animals, and how far each is from home.
import ../rules/animals { Animal, Side }
import ../rules/scene { Scene }
import ../state/game
import ../state/person
import ../state/picking
import ./portrait { Portrait }
import ./words

pub view Roster(side: Side, scene: Scene) {
  <section class="roster {side.name}" aria-label={side.title}>
    <header>
      <h2>{side.title}</h2>
      <p>{player_of(side)}</p>
      <p class="score">{words.score(scene.home_count(side))}</p>
    </header>
    <div class="animals">
      for animal in side.animals() { <AnimalButton animal={animal} scene={scene}/> }
    </div>
  </section>
}

fn player_of(side: Side) -> Text {
  rival = game.setup.rival else return ""
  if side == :russet { "You" } else { "The {rival.title}" }
}

view AnimalButton(animal: Animal, scene: Scene) {
  live standing = words.standing(scene, animal)

  <button
    class="plain"
    class.home={scene.is_home(animal)}
    class.caught={scene.place(animal).is_caught}
    class.ready={person.choices.any(move => move.animal == animal)}
    aria-label={words.full_name(animal)}
    aria-describedby="standing-{animal.name}"
    aria-pressed={picking.picked == animal}
    on.click={picking.pick(if picking.picked == animal { none } else { animal })}
    on.pointerenter={picking.point_to(:animal(animal))}
    on.pointerleave={picking.point_to(none)}
  >
    <Portrait animal={animal}/>
    <b>{animal.title}</b>
    <small id="standing-{animal.name}">{@standing}</small>
  </button>
}
