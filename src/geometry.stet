// Points on the page or in the image. In both, x runs to the right and y runs down.

pub data Point { x: F64, y: F64 }

pub const origin = Point { x: 0.0, y: 0.0 }

// Toward a square's right, bottom, left and top.
pub const sides = [
  Point { x: 1.0, y: 0.0 },
  Point { x: 0.0, y: 1.0 },
  Point { x: -1.0, y: 0.0 },
  Point { x: 0.0, y: -1.0 },
]

pub fn Point.plus(self, other: Point) -> Point { Point { x: @x + other.x, y: @y + other.y } }
pub fn Point.minus(self, other: Point) -> Point { Point { x: @x - other.x, y: @y - other.y } }
pub fn Point.scaled(self, factor: F64) -> Point { Point { x: @x * factor, y: @y * factor } }
pub fn Point.dot(self, other: Point) -> F64 { @x * other.x + @y * other.y }
pub fn Point.cross(self, other: Point) -> F64 { @x * other.y - @y * other.x }
pub fn Point.length(self) -> F64 { @dot(self).sqrt() }
pub fn Point.distance(self, other: Point) -> F64 { @minus(other).length() }
pub fn Point.is_finite(self) -> Bool { @x.is_finite() and @y.is_finite() }

// Multiplies them as complex numbers, which turns `self` by `other`'s angle and scales it by its
// length.
pub fn Point.times(self, other: Point) -> Point {
  Point { x: @x * other.x - @y * other.y, y: @x * other.y + @y * other.x }
}

// The reverse of `times`.
pub fn Point.over(self, other: Point) -> Point {
  Point { x: other.dot(self), y: other.cross(self) }.scaled(1.0 / other.dot(other))
}

// Whether the points go clockwise around a convex shape.
pub fn is_clockwise(corners: [Point; 4]) -> Bool {
  for at, corner in corners {
    next = corners[(at + 1) % 4]
    turn = next.minus(corner).cross(corners[(at + 2) % 4].minus(next))
    if not (turn.is_finite() and turn > 0.0) { return false }
  }

  true
}
