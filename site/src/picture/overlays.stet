// What's drawn on the snow to explain it: rings, markers, ways home, setbacks and undos' outlines.
import browser
import ../rules/animals { Animal }
import ../rules/scene { Move }
import ../search/forecast { Forecast, Setback }
import ./brush { Pen, fill_oval, side_color, trace_oval }
import ./layout { Point, along, point_of }
import ./targets { Marker }
import ./tracks

const dead_end_color = "#66708a"

// Shows a move's prints as its animal's own.
pub fn draw_reading(pen: Pen, move: Move, is_strong: Bool, has_arrows: Bool) {
  side = move.animal.side
  for print in move.prints {
    tracks.draw_furrow(pen, print, side_color(side, opacity: if is_strong { 0.3 } else { 0.06 }))
    tracks.draw_as(pen, print, move.animal.species, side_color(side), has_arrows)
  }
}

// A dashed line that creeps toward the den.
pub fn draw_way(pen: Pen, way: [Move], seconds: F64) {
  first = way.first() else return
  start = point_of(first.to)
  pen.save()
  pen.begin_path()
  pen.move_to(start.x, start.y)
  for move in way { trace_backward(pen, move) }

  pen.line_cap = :round
  pen.line_join = :round
  pen.stroke_style = side_color(first.animal.side, opacity: 0.14)
  pen.line_width = 26
  pen.stroke()
  pen.stroke_style = side_color(first.animal.side, opacity: 0.75)
  pen.line_width = 2.5
  pen.set_line_dash([4, 10])
  pen.line_dash_offset = -22.0 * seconds
  pen.stroke()
  pen.restore()
  for move in way {
    fill_oval(pen, point_of(move.from), 7.0, 7.0, side_color(first.animal.side))
  }
}

// The hollow that an undo leaves, with neither the paws of a trail nor the dashes of a way home.
// Its middle is rubbed out, so it has to be drawn before anything else.
pub fn draw_hollow(pen: Pen, move: Move, opacity: F64) {
  pen.save()
  pen.line_cap = :round
  pen.line_join = :round
  trace_hollow(pen, move, side_color(move.animal.side, opacity), 30.0)
  pen.global_composite_operation = :destination_out
  trace_hollow(pen, move, "#000", 23.0)
  pen.restore()
}

fn trace_hollow(pen: Pen, move: Move, color: Str, width: F64) {
  start = point_of(move.to)
  pen.begin_path()
  pen.move_to(start.x, start.y)
  trace_backward(pen, move)
  pen.stroke_style = color
  pen.line_width = width
  pen.stroke()
}

fn trace_backward(pen: Pen, move: Move) {
  if move.victim is not none {
    from = point_of(move.from)
    peak = from.toward(point_of(move.to), 0.5) - Point { y: 130.0 }
    pen.quadratic_curve_to(peak.x, peak.y, from.x, from.y)
  }

  for print in reverse move.prints {
    heel = along(print, 0.0)
    pen.line_to(heel.x, heel.y)
  }
}

// A ring round the feet of an animal that can move, or that has been picked.
pub fn draw_ring(pen: Pen, animal: Animal, at: Point, is_picked: Bool, seconds: F64) {
  size = if is_picked { 1.05 } else { 1.0 + 0.05 * (3.0 * seconds).sin() }
  trace_oval(pen, at + Point { y: 8.0 }, 44.0 * size, 22.0 * size)
  pen.fill_style = if is_picked { "rgb(255 214 130 / 0.7)" } else { "rgb(255 228 170 / 0.4)" }
  pen.fill()
  pen.stroke_style = side_color(animal.side, opacity: if is_picked { 1.0 } else { 0.6 })
  pen.line_width = if is_picked { 3.5 } else { 2.0 }
  pen.stroke()
}

// An undo that leaves no way home gets a hollow, gray marker.
pub fn draw_marker(pen: Pen, offer: Forecast, label: Str, marker: Marker, is_previewed: Bool) {
  at = marker.at
  radius = if is_previewed { marker.radius * 1.2 } else { marker.radius }
  color = side_color(offer.move.animal.side)
  (face, ink) = if offer.way is none { ("#eef1f9", dead_end_color) } else { (color[..], "#fff") }
  fill_oval(pen, at, radius, radius, ink)
  fill_oval(pen, at, radius - 2.0, radius - 2.0, face)
  write(pen, label, at, 1.15 * marker.radius, ink)
}

pub fn draw_setback(pen: Pen, setback: Setback, feet: Point) {
  (words, width) = if setback.delay is some(delay) { ("+{delay}", 48.0) } else { ("cut off", 88.0) }
  at = feet - Point { y: 68.0 }
  pen.fill_style = "#1b2542"
  pen.begin_path()
  pen.round_rect(at.x - width / 2.0, at.y - 15.0, width, 30, 15)
  pen.fill()
  write(pen, words, at, 19.0, "#ffd98f")
}

fn write(pen: Pen, words: Str, at: Point, size: F64, color: Str) {
  pen.font = "bold {size}px system-ui, sans-serif"
  pen.text_align = :center
  pen.text_baseline = :middle
  pen.fill_style = color
  pen.fill_text(words, at.x, at.y + 1.0)
}
