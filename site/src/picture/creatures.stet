// Draws the animals, and the marks where hares were caught.
import browser
import math { tau }
import ../rules/animals { Animal }
import ./brush { Pen, fill_oval, fill_shape, glow }
import ./figures { fur_color }
import ./layout { Point }
import ./poses { Pose }

// An animal's feet are a little below its spot, so that it hides less of the tracks behind it.
const foot_drop = 12.0

pub fn draw(pen: Pen, animal: Animal, pose: Pose, seconds: F64, opacity: F64 = 1.0) {
  pen.save()
  pen.global_alpha = opacity
  pen.translate(pose.at.x, pose.at.y + foot_drop)
  if pose.sunk == 0.0 {
    glow(pen, Point { x: -5.0 }, 38.0, 9.0, "rgb(60 76 135 / 0.45)", "rgb(60 76 135 / 0)")
  }

  size = 0.95 - 0.36 * pose.sunk
  breath = 1.0 + 0.018 * (2.2 * seconds + F64(Int(animal))).sin()
  pen.translate(0, -pose.lift)
  pen.scale(size * pose.facing, size * breath)
  for part in figures.parts(animal.species) {
    reach = 3.5 * part.swing * pose.swing
    pen.translate(reach, 0)
    fill_shape(pen, part.outline, fur_color(animal, part.fur))
    pen.translate(-reach, 0)
  }

  pen.restore()
}

// Churned snow, ringed by tufts of the victim's fur.
pub fn draw_pounce_mark(pen: Pen, victim: Animal, at: Point, opacity: F64 = 1.0) {
  pen.save()
  pen.global_alpha = opacity
  pen.translate(at.x, at.y + 5.0)
  pen.scale(1, 0.66)
  fill_oval(pen, Point {}, 29.0, 29.0, "#fff")
  fill_oval(pen, Point {}, 25.0, 25.0, "#c3cde8")
  for i in 0..14 {
    pen.rotate(tau / 14.0)
    tuft = if i % 2 == 0 { "M26 0 Q33-7 44 0 Q34 4 26 0Z" } else { "M27 0 Q31-4 37 0 Q32 3 27 0Z" }
    fill_shape(pen, tuft, brush.side_color(victim.side, opacity: 0.8))
  }

  pen.restore()
}
