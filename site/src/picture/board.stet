// Draws one frame of everything that changes: the tracks, the pounce marks, the animals and the
// overlays.
import ../rules/animals { Animal }
import ../rules/scene { Move, Scene }
import ../search/forecast { Forecast }
import ./brush { Pen, side_color }
import ./creatures
import ./layout { point_of }
import ./overlays
import ./poses { Motion, Pose }
import ./targets
import ./tracks

// While a move is being shown, the scene is the earlier one, whichever way time is running.
// `latest` is the undo that led to the scene, and `next` is the one that followed a past scene.
pub data Tableau {
  scene: Scene,
  motion: Motion? = none,
  latest: Move? = none,
  next: Forecast? = none,
  ready: List<Animal> = [],
  picked: Animal? = none,
  offers: List<Forecast> = [],
  preview: Forecast? = none,
  way: List<Move> = [],
}

// A hare that's been caught is left as a small, faint ghost.
const ghost_opacity = 0.4

// A field that's narrower than this many pixels has arrowheads on its prints.
const small_field = 700

pub fn draw(pen: Pen, tableau: Tableau, seconds: F64, pixels_wide: Int) {
  has_arrows = pixels_wide < small_field
  if tableau.latest is some(move) { overlays.draw_hollow(pen, move, 0.5) }
  if tableau.next is some(next) { overlays.draw_hollow(pen, next.move, 1.0) }
  overlays.draw_way(pen, tableau.way, seconds)
  readings = if tableau.next is some(next) { [next] } else { tableau.offers }
  tracks.draw_all(pen, tableau.scene, readings.flat_map(reading => reading.move.prints), has_arrows)
  for reading in readings {
    overlays.draw_reading(pen, reading.move, tableau.preview == reading, has_arrows)
  }

  if tableau.motion is some(motion) { draw_fresh_marks(pen, motion, has_arrows) }
  for animal in Animal.all {
    place = tableau.scene.place(animal)
    if place.is_caught {
      creatures.draw_pounce_mark(pen, animal, point_of(place.spot))
    }

    if tableau.ready.has(animal) or tableau.picked == animal {
      overlays.draw_ring(pen, animal, point_of(place.spot), tableau.picked == animal, seconds)
    }
  }

  draw_animals(pen, tableau, seconds)
  draw_markers(pen, tableau)
}

fn draw_markers(pen: Pen, tableau: Tableau) {
  moves = tableau.offers.map(offer => offer.move)
  for i, offer in tableau.offers {
    overlays.draw_marker(
      pen,
      offer,
      targets.marker_labels[i],
      targets.marker_of(moves, offer.move),
      tableau.preview == offer,
    )
  }

  preview = tableau.preview else tableau.next else return
  for setback in preview.setbacks {
    overlays.draw_setback(pen, setback, point_of(tableau.scene.place(setback.animal).spot))
  }
}

fn draw_fresh_marks(pen: Pen, motion: Motion, has_arrows: Bool) {
  animal = motion.move.animal
  for i, print in motion.move.prints {
    tracks.draw_as(
      pen,
      print,
      animal.species,
      side_color(animal.side),
      has_arrows,
      made: motion.strides_made() - F64(i),
    )
  }

  if motion.move.victim is some(victim) {
    creatures.draw_pounce_mark(pen, victim, point_of(motion.move.to), opacity: impact(motion))
  }
}

// A pounce's victim fades over the second half of the leap.
fn impact(motion: Motion) -> F64 { max(0.0, 2.0 * motion.progress - 1.0) }

fn draw_animals(pen: Pen, tableau: Tableau, seconds: F64) {
  for animal in Animal.all.sorted_by(other => tableau.depth_of(other)) {
    fading = tableau.fading_of(animal)
    pose = tableau.pose_of(animal)
    shrunk = Pose { ..pose, sunk: max(pose.sunk, fading) }
    creatures.draw(pen, animal, shrunk, seconds, opacity: 1.0 - (1.0 - ghost_opacity) * fading)
  }
}

// The mover is drawn last, and the others from the back, with each hunter over its prey.
fn Tableau.depth_of(self, animal: Animal) -> (Bool, Int, Bool) {
  place = @scene.place(animal)
  (@motion?.move.animal == animal, place.spot, not place.is_caught)
}

fn Tableau.pose_of(self, animal: Animal) -> Pose {
  if @motion is some(motion) and motion.move.animal == animal { return motion.pose(@scene) }
  poses.at_rest(@scene, animal, @scene.place(animal).spot)
}

fn Tableau.fading_of(self, animal: Animal) -> F64 {
  if @motion is some(motion) and motion.move.victim == animal { return impact(motion) }
  if @scene.place(animal).is_caught { 1.0 } else { 0.0 }
}
