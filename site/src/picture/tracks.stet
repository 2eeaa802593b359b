// Draws footprints. They're too blurred to say whose they are, until they're read as one animal's.
import browser
import ../rules/animals { Species, is_den }
import ../rules/grid { Heading, Print }
import ../rules/scene { Scene }
import ./brush { Pen, fill_shape }
import ./layout { along }

// Where a stride's paw marks fall, as shares of its length.
const paw_shares = [0.25, 0.5, 0.75]

// Each paw points to the right.
const blurred_paw = "M-8 0 C-8-3-2-5.5 0-4 C2-2 2 2 0 4 C-2 5.5-8 3-8 0Z M1-5.6 a2.6 2 0 1 0 0-.1Z M3.6 0 a3 2.2 0 1 0 0-.1Z M1 5.7 a2.6 2 0 1 0 0-.1Z"

// Toes are too small to see on a small field, so there this takes the place of a stride's last paw.
const arrowhead = "M-17-13 L15 0 L-17 13 L-8 0Z"

table paw(species: Species) -> Str {
  :fox   => "M-9-4 Q-4-6 0 0 Q-4 6-9 4Z M-2-6 a3 2 0 1 0 0-.1Z M-2 6 a3 2 0 1 0 0-.1Z M3-2.5 a3.5 2 0 1 0 0-.1Z M3 2.6 a3.5 2 0 1 0 0-.1Z"
  :stoat => "M-8-4 a5.5 3.4 0 1 0 0-.1Z M-3 4 a5.5 3.4 0 1 0 0-.1Z"
  :hare  => "M-2-5 a6.5 2.8 0 1 0 0-.1Z M-2 5 a6.5 2.8 0 1 0 0-.1Z M-7 1 a2.4 2.4 0 1 0 0-.1Z M-12-1 a2.4 2.4 0 1 0 0-.1Z"
}

pub fn draw_all(pen: Pen, scene: Scene, except: [Print], has_arrows: Bool) {
  for from in 0..grid.spot_count {
    for heading in Heading.all {
      print = Print { from, heading }
      if scene.has(print) and not except.has(print) {
        draw_furrow(pen, print, "rgb(140 158 210 / 0.14)")
        draw_paws(
          pen,
          print,
          blurred_paw,
          if has_arrows { "#4f6096" } else { "#6879ab" },
          has_arrows,
          1.0,
        )
      }
    }
  }
}

// A shallow trough joins the paws, which makes a trail easier to follow by eye.
pub fn draw_furrow(pen: Pen, print: Print, color: Str) {
  (from, to) = (along(print, if is_den(print.from) { 0.45 } else { 0.18 }), along(print, 0.84))
  pen.stroke_style = color
  pen.line_width = 22
  pen.line_cap = :round
  pen.begin_path()
  pen.move_to(from.x, from.y)
  pen.line_to(to.x, to.y)
  pen.stroke()
}

// Draws as much of a stride as has been made, in one species' own paws.
pub fn draw_as(
  pen: Pen,
  print: Print,
  species: Species,
  color: Str,
  has_arrows: Bool,
  made: F64 = 1.0,
) {
  draw_paws(pen, print, paw(species), color, has_arrows, made)
}

fn draw_paws(pen: Pen, print: Print, outline: Str, color: Str, has_arrows: Bool, made: F64) {
  angle = (along(print, 1.0) - along(print, 0.0)).angle()
  for i, share in paw_shares {
    if share > made { return }
    if i == 0 and is_den(print.from) { continue }
    at = along(print, share)
    is_arrow = has_arrows and i == paw_shares.size - 1

    // A bright lip below each paw makes it look pressed in.
    for (drop, paint) in [(1.5, "#fff"), (0.0, color)] {
      pen.save()
      pen.translate(at.x, at.y + drop)
      pen.rotate(angle)
      if not is_arrow {
        pen.translate(0, if i == 1 { 2.5 } else { -2.5 })
      }

      fill_shape(pen, if is_arrow { arrowhead } else { outline }, paint)
      pen.restore()
    }
  }
}
