import ../picture/figures
import ../rules/animals { Animal }

pub view Portrait(animal: Animal) {
  <svg class="portrait" viewBox="-59 -73 108 76" aria-hidden="true">
    for i, part in figures.parts(animal.species) key i {
      <path d={part.outline} fill={figures.fur_color(animal, part.fur)}/>
    }
  </svg>
}
