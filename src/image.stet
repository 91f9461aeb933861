// The caller's gray image, and the smaller copies of it that the library works on.

import ./geometry { Point }
import ./problem { Problem }

// One byte for each pixel, from 0 for black to 255 for white, with the top row first.
pub data Image {
  pixels: [u8],
  width: Int,
  height: Int,
  // The number of bytes from the start of one row to the start of the next.
  stride: Int,
}

// The last row needs no padding, so that a caller can pass part of a larger image.
pub fn Image.check(self) fails Problem {
  claim succeeds
    == (1 <= @width <= @stride
      and @height >= 1
      and (@height - 1) * @stride + @width <= @pixels.size)

  if @width < 1 or @height < 1 or @stride < @width or @width > @pixels.size { fail :bad_image }
  if @height - 1 > (@pixels.size - @width) / @stride { fail :bad_image }
}

pub fn Image.diagonal(self) -> F64 { F64(@width).hypot(F64(@height)) }

// Whether it has no more than two grays, as a scan in black and white does.
pub fn Image.has_two_grays(self) -> Bool {
  first = @pixels[0]
  var second = first
  for y in 0..@height {
    for gray in @pixels[y * @stride..][..@width] {
      if gray == first or gray == second { continue }
      if second != first { return false }
      second = gray
    }
  }

  true
}

// A copy of an image in which each cell is the average of a square of pixels. That takes out noise,
// and makes the later work the same at any resolution.
pub type Plane {
  pub readonly width: Int,
  pub readonly height: Int,
  // The side of a cell, in the image's pixels.
  pub readonly cell_size: Int,
  pub readonly cells: List<u8>,
}

// Makes cells as large as they can be without exceeding `wanted_size`, or else one pixel each.
// Pixels at the right and bottom that don't make a whole cell are left out.
pub fn Image.shrink(self, wanted_size: F64) -> Plane {
  cell_size = wanted_size.to_int_clamped(1, min(@width, @height))
  width = @width / cell_size
  height = @height / cell_size
  area = cell_size * cell_size

  var cells = List<u8>(), column_sums = List.filled(width * cell_size, u64(0))
  for y in 0..height {
    column_sums.fill(0)
    for row in y * cell_size..(y + 1) * cell_size {
      add_row(edit column_sums, @pixels[row * @stride..][..column_sums.size])
    }

    for x in 0..width {
      total = Int(column_sums[x * cell_size..][..cell_size].sum())
      cells.push(u8((total + area / 2) / area))
    }
  }

  Plane { width, height, cell_size, cells }
}

// A sum can't wrap, since that would take 2^56 rows. Saying `+%` lets the loop use vectors.
simd fn add_row(edit sums: [u64], row: [u8]) {
  require row.size == sums.size

  for x in 0..sums.size { sums[x] = sums[x] +% u64(row[x]) }
}

// Whether a point, in the image's pixels, is on the plane.
pub fn Plane.covers(self, point: Point) -> Bool {
  0.0 <= point.x <= F64(@width * @cell_size) and 0.0 <= point.y <= F64(@height * @cell_size)
}

// Returns the gray at a point, in the image's pixels, where the first pixel's center is (0.5, 0.5).
// Beyond an edge, it's the gray of that edge.
pub fn Plane.gray_at(self, point: Point) -> F64 {
  (left, right, across) = neighbors(point.x / F64(@cell_size), @width)
  (top, bottom, down) = neighbors(point.y / F64(@cell_size), @height)
  above = blend(F64(@cells[top * @width + left]), F64(@cells[top * @width + right]), across)
  below = blend(F64(@cells[bottom * @width + left]), F64(@cells[bottom * @width + right]), across)
  blend(above, below, down)
}

// Returns the cells on each side of a position, and how far it is from the first to the second.
fn neighbors(position: F64, count: Int) -> (Int, Int, F64) {
  offset = position - 0.5
  first = offset.to_int_clamped(0, count - 1)
  fraction = offset - F64(first)
  if fraction > 0.0 and first + 1 < count {
    (first, first + 1, fraction)
  } else {
    (first, first, 0.0)
  }
}

fn blend(from: F64, to: F64, fraction: F64) -> F64 { from + (to - from) * fraction }
