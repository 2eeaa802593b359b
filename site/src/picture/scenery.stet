// Paints what never moves: the snow, the spots, the dens and the forest round them.
import browser
import random { Rng }
import ../rules/animals { Side, is_den }
import ../rules/grid
import ./brush { Pen, fill_oval, fill_shape, glow, side_color }
import ./layout { Point, height, point_of, width }

pub fn paint(pen: Pen) {
  var rng = random.new(8)
  paint_snow(pen, edit rng)
  for spot in 0..grid.spot_count {
    if not is_den(spot) { paint_dimple(pen, point_of(spot)) }
  }

  for foot in plant_forest(edit rng) { paint_pine(pen, foot, 0.7 + 0.45 * rng.float()) }

  for side in Side.all {
    for den in side.dens() { paint_den(pen, point_of(den), side) }
  }
}

fn anywhere(edit rng: Rng) -> Point {
  Point { x: width * rng.float(), y: (height + 70.0) * rng.float() }
}

fn paint_snow(pen: Pen, edit rng: Rng) {
  dawn = pen.create_linear_gradient(width, 0, 0, height)
  dawn.add_color_stop(0, "#ffe9dc")
  dawn.add_color_stop(0.4, "#f6f5fb")
  dawn.add_color_stop(1, "#d9e4f7")
  pen.fill_style = dawn
  pen.fill_rect(0, 0, width, height)

  for _ in 0..46 {
    (drift, size) = (anywhere(edit rng), 70.0 + 120.0 * rng.float())
    lee = drift + Point { x: -0.15, y: 0.16 } * size
    glow(pen, lee, size, size * 0.3, "rgb(140 160 215 / 0.15)", "rgb(140 160 215 / 0)")
    glow(pen, drift, size, size * 0.3, "rgb(255 255 255 / 0.7)", "rgb(255 255 255 / 0)")
  }

  for _ in 0..900 {
    fill_oval(pen, anywhere(edit rng), 0.9, 0.9, if rng.chance(0.5) { "#fff" } else { "#8ea3d433" })
  }
}

fn paint_dimple(pen: Pen, at: Point) {
  fill_oval(pen, at + Point { y: 1.5 }, 6.0, 4.5, "#fff")
  fill_oval(pen, at, 5.5, 4.0, "#c6d0e8")
}

// The trees are in order from the back, and stand where they won't hide a spot.
fn plant_forest(edit rng: Rng) -> List<Point> {
  var feet = List<Point>()
  for _ in 0..2000 {
    foot = anywhere(edit rng)
    has_space = feet.all(other => (other - foot).length() > 44.0)
    if has_space and is_off_the_field(foot) and is_off_the_field(foot - Point { y: 70.0 }) {
      feet.push(foot)
    }
  }

  feet.sort_with((a, b) => a.y < b.y)
  feet
}

fn is_off_the_field(at: Point) -> Bool {
  for spot in 0..grid.spot_count {
    if (point_of(spot) - at).length() < (if is_den(spot) { 100.0 } else { 80.0 }) { return false }
  }

  true
}

fn paint_pine(pen: Pen, foot: Point, size: F64) {
  pen.save()
  pen.translate(foot.x, foot.y)
  pen.scale(size, size)
  glow(pen, Point { x: -16.0, y: 2.0 }, 54.0, 15.0, "rgb(90 110 175 / 0.4)", "rgb(90 110 175 / 0)")
  fill_shape(pen, "M-4 2 L-3-14 H3 L4 2Z", "#4a3a3c")
  for _ in 0..3 {
    fill_shape(
      pen,
      "M0-58 Q12-30 34-14 Q20-8 12-11 Q0-5-12-11 Q-20-8-34-14 Q-12-30 0-58Z",
      "#1f4650",
    )
    fill_shape(pen, "M0-58 Q12-30 34-14 Q20-8 12-11 Q6-8 2-8Z", "#2f6260")
    fill_shape(
      pen,
      "M0-59 Q10-36 25-22 Q17-19 11-25 Q5-16-3-24 Q-12-17-23-24 Q-10-36 0-59Z",
      "#d5e0f5",
    )
    fill_shape(pen, "M0-59 Q10-36 25-22 Q17-19 11-25 Q5-16-3-24Z", "#fffaf7")
    pen.translate(0, -25)
    pen.scale(0.78, 0.8)
  }

  pen.restore()
}

fn paint_snowbank(pen: Pen, at: Point, color: Str) {
  for i in 0..13 {
    angle = F64(i) * 0.483
    size = 11.0 + 2.5 * (F64(i) * 2.4).sin()
    fill_oval(
      pen,
      at + Point { x: 32.0 * angle.cos(), y: 18.0 * angle.sin() },
      size,
      size * 0.75,
      color,
    )
  }
}

fn paint_den(pen: Pen, at: Point, side: Side) {
  glow(pen, at, 84.0, 62.0, side_color(side, opacity: 0.42), side_color(side, opacity: 0.0))
  paint_snowbank(pen, at + Point { x: -1.0, y: 4.0 }, side_color(side, opacity: 0.2))
  paint_snowbank(pen, at, "#fffdfc")
  fill_oval(pen, at, 32.0, 17.0, if side == :russet { "#7b3a22" } else { "#2c4c7c" })
  fill_oval(pen, at + Point { y: 4.0 }, 28.0, 13.0, "#1b1724")

  // The pennant flies on the side that's away from the tracks.
  pen.save()
  pen.translate(at.x, at.y)
  pen.scale(if at.x < layout.center.x { -1 } else { 1 }, 1)
  fill_shape(pen, "M38 0 V-58 H41 V0Z", "#4a3a3c")
  pennant = if side == :russet {
    "M41-58 Q56-54 72-46 Q56-42 41-35Z"
  } else {
    "M41-58 H70 L61-47 L70-36 H41Z"
  }

  fill_shape(pen, pennant, side_color(side))
  pen.restore()
}
