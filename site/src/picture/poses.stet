// Where each animal is drawn, at rest or partway through a move.
import math { pi }
import ../rules/animals { Animal, is_den }
import ../rules/grid { Spot }
import ../rules/scene { Move, Scene }
import ./layout { Point, along, point_of }

// A move that's being shown. Its progress is 0 at the move's start and 1 at its end, so an undo
// counts down.
pub data Motion { move: Move, progress: F64 }

// `facing` is 1 for right and -1 for left, and `sunk` is 1 for an animal that's down in its den.
pub data Pose { at: Point, facing: F64, lift: F64 = 0.0, swing: F64 = 0.0, sunk: F64 = 0.0 }

pub fn at_rest(scene: Scene, animal: Animal, spot: Spot) -> Pose {
  at = point_of(spot)
  facing = if at.x > layout.center.x { -1.0 } else { 1.0 }
  if not is_den(spot) { return Pose { at, facing } }

  // Those that share a den sit side by side.
  sleepers = Animal.all.filter(other => other == animal or scene.place(other).spot == spot)
  seat = F64(sleepers.count(other => Int(other) < Int(animal))) - F64(sleepers.size - 1) / 2.0
  Pose { at: at + Point { x: 19.0 * seat }, facing, sunk: 1.0 }
}

// The animal faces the way that it was going, so in an undo it walks backward.
pub fn Motion.pose(self, scene: Scene) -> Pose {
  (start, end) = (at_rest(scene, @move.animal, @move.from), at_rest(scene, @move.animal, @move.to))
  if @move.victim is not none {
    at = start.at.toward(end.at, @progress)
    return Pose { at, facing: facing_of(end.at - start.at), lift: 90.0 * (pi * @progress).sin() }
  }

  strides = @strides_made()
  index = strides.floor().to_int_clamped(0, @move.prints.size - 1)
  print = @move.prints[index]
  from = if index == 0 { start.at } else { along(print, 0.0) }
  Pose {
    at: from.toward(along(print, 1.0), strides - F64(index)),
    facing: facing_of(along(print, 1.0) - from),
    lift: @bounce(),
    swing: (4.0 * pi * strides).sin(),
    sunk: start.sunk * max(0.0, 1.0 - 3.0 * strides),
  }
}

pub fn Motion.strides_made(self) -> F64 { @progress * F64(@move.prints.size) }

fn Motion.bounce(self) -> F64 {
  match @move.animal.species {
    :fox => 2.0 * (4.0 * pi * @strides_made()).sin().abs()
    :stoat => 11.0 * (2.0 * pi * @strides_made()).sin().abs()
    :hare => 52.0 * (pi * @progress).sin()
  }
}

fn facing_of(travel: Point) -> F64 {
  if travel.x < 0.0 { -1.0 } else { 1.0 }
}
