// Just enough of the rules to make a first move.
import ../rules/animals { Animal }
import ./portrait { Portrait }
import ./words

pub view Primer() {
  <h2>"It's dawn. Undo the night."</h2>
  <p>
    "Take turns to walk an animal backward, along any prints that fit its gait. They vanish as it goes, even if your rival needed them. The first side with three animals in its dens wins."
  </p>
  <Gaits/>
}

pub view Gaits() {
  <ul>
    for animal in [Animal.ember, Animal.conker, Animal.hazel] {
      <li>
        <span class="tile"><Portrait animal={animal}/></span>
        <span><b>"{animal.species.name}. "</b>{words.gait(animal.species)}</span>
      </li>
    }
  </ul>
}
