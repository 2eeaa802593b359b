// The falling snow and the light, which show which way time is running and how far it has gone.
import random
import ../rules/scene { Scene }
import ./brush { Pen, fill_oval }
import ./layout { Point, height, width }

// A nearer flake is larger, and moves faster.
data Flake { start: Point, nearness: F64 }

const flakes: List<Flake> = scatter_flakes(110)

fn scatter_flakes(count: Size) -> List<Flake> {
  var rng = random.new(3)
  List.filled_by(count, _ => Flake {
    start: Point { x: width * rng.float(), y: height * rng.float() },
    nearness: rng.float(),
  })
}

fn Flake.at(self, seconds: F64) -> Point {
  fallen = @start.y + seconds * (14.0 + 26.0 * @nearness)
  sway = 14.0 * (0.6 * seconds + @start.y).sin()
  Point { x: @start.x + sway, y: fallen - height * (fallen / height).floor() }
}

// The snow rises when the seconds count down.
pub fn draw_snow(pen: Pen, seconds: F64) {
  for flake in flakes {
    (at, radius) = (flake.at(seconds), 1.0 + 1.8 * flake.nearness)
    fill_oval(pen, at + Point { y: 0.8 }, radius + 0.5, radius + 0.5, "rgb(130 148 200 / 0.22)")
    fill_oval(pen, at, radius, radius, "#fff")
  }
}

// It's dawn in the opening scene, and fully dark once half of its prints are gone.
pub fn darkness(scene: Scene, opening: Scene) -> F64 {
  (left, all) =
    (scene.prints.count(is_there => is_there), opening.prints.count(is_there => is_there))
  min(1.0, 2.0 * F64(all - left) / F64(max(all, 1)))
}
