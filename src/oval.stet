// A bubble's place in the image. In its own coordinates, every bubble is the circle of radius 1,
// the right way up, so that any two can be compared point by point.

import math { tau }
import ./geometry { Point }
import ./image { Plane }
import ./ranks { quantile }
import ./warp { Warp }

// `across` and `down` lead from the center to the ring, in pixels.
pub data Oval { center: Point, across: Point, down: Point }

pub const compass: List<Point> = List.filled_by(24, step => {
  angle = tau * F64(step) / 24.0
  Point { x: angle.cos(), y: angle.sin() }
})

// The other arguments are in the template's units.
pub fn Oval.place(warp: Warp, center: Point, width: F64, height: F64) -> Oval {
  middle = warp.apply(center)
  Oval {
    center: middle,
    across: warp.apply(Point { x: center.x + width / 2.0, y: center.y }).minus(middle),
    down: warp.apply(Point { x: center.x, y: center.y + height / 2.0 }).minus(middle),
  }
}

// Returns how many pixels it is across, the shorter way.
pub fn Oval.width(self) -> F64 { 2.0 * min(@across.length(), @down.length()) }

pub fn Oval.pixel_at(self, point: Point) -> Point {
  @center.plus(@across.scaled(point.x)).plus(@down.scaled(point.y))
}

pub fn Oval.moved(self, offset: Point) -> Oval { Oval { ..self, center: @pixel_at(offset) } }

pub fn Oval.scaled(self, factor: F64) -> Oval {
  Oval { center: @center, across: @across.scaled(factor), down: @down.scaled(factor) }
}

// Returns the grays at even steps around a circle.
pub fn Oval.grays_around(self, plane: Plane, radius: F64) -> List<F64> {
  compass.map(direction => plane.gray_at(@pixel_at(direction.scaled(radius))))
}

// Returns the gray of the paper on a circle, though over half of it may cross print or pencil.
pub fn Oval.paper_around(self, plane: Plane, radius: F64) -> F64 {
  quantile(@grays_around(plane, radius), 0.67)
}

pub fn Oval.is_within(self, plane: Plane) -> Bool {
  compass.all(direction => plane.covers(@pixel_at(direction)))
}

// Returns the share of the paper's light that's missing. It doesn't depend on how bright the lamp
// is.
pub fn absorbed(gray: F64, paper: F64) -> F64 {
  if paper > 0.0 { 1.0 - gray / paper } else { 0.0 }
}
