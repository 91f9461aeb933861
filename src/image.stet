// The caller's gray image, and the smaller copies of it that the library works on.

import ./geometry { Point }
import ./problem { Problem }

// One byte for each pixel, from 0 for black to 255 for white, with the top row first.
pub data Image {
  pixels: [u8],
  width: Int,
  height: Int,
  // The number of bytes from the start of one row to the start of the next.
  stride: Int,
}

// An image whose sizes are known to fit its pixels. The last row needs no padding, so that a caller
// can pass part of a larger image.
pub type Bitmap { pixels: [u8], pub readonly width: Size, pub readonly height: Size, stride: Int }
  where 1 <= width <= stride
    and height >= 1
    and height - 1 <= (pixels.size - width) / stride
    and width <= pixels.size

pub fn Image.check(self) -> Bitmap fails Problem {
  claim succeeds
    == (1 <= @width <= @stride
      and @height >= 1
      and (@height - 1) * @stride + @width <= @pixels.size)
  claim if succeeds {
    identical(result, Bitmap { pixels: @pixels, width: @width, height: @height, stride: @stride })
  }

  if @width < 1 or @height < 1 or @stride < @width or @width > @pixels.size { fail :bad_image }
  if @height - 1 > (@pixels.size - @width) / @stride { fail :bad_image }
  Bitmap { pixels: @pixels, width: @width, height: @height, stride: @stride }
}

fn Bitmap.row(self, y: Int) -> [u8] {
  require 0 <= y < @height
  claim result.size == @width

  @pixels[y * @stride..][..@width]
}

pub fn Bitmap.diagonal(self) -> F64 { F64(@width).hypot(F64(@height)) }

// Whether it has no more than two grays, as a scan in black and white does.
pub fn Bitmap.has_two_grays(self) -> Bool {
  first = @pixels[0]
  var second = first
  for y in 0..@height {
    for gray in @row(y) {
      if gray == first or gray == second { continue }
      if second != first { return false }
      second = gray
    }
  }

  true
}

pub type Extent = Size where it >= 1

// A copy of an image in which each cell is the average of a square of pixels. That takes out noise,
// and makes the later work the same at any resolution.
pub type Plane {
  pub readonly width: Extent,
  pub readonly height: Extent,
  // The side of a cell, in the image's pixels.
  pub readonly cell_size: Extent,
  pub readonly cells: List<u8>,
}
  claim @cells.size == @width * @height

// Makes cells as large as they can be without exceeding `wanted_size`, or else one pixel each.
// Pixels at the right and bottom that don't make a whole cell are left out.
pub fn Bitmap.shrink(self, wanted_size: F64) -> Plane {
  cell_size = wanted_size.to_int_clamped(1, min(@width, @height))
  width = @width / cell_size
  height = @height / cell_size

  var cells = List<u8>(), column_sums = List.filled(width * cell_size, u64(0))
  for y in 0..height {
    invariant cells.size == y * width and column_sums.size == width * cell_size

    column_sums.fill(0)
    for row in 0..cell_size {
      invariant column_sums.size == width * cell_size and column_sums.all(sum => sum <= 255 * row)

      add_row(edit column_sums, @row(y * cell_size + row)[..column_sums.size])
    }

    for x in 0..width {
      cells.push(mean_gray(column_sums[x * cell_size..][..cell_size]))
    }
  }

  Plane { width, height, cell_size, cells }
}

// A sum can't wrap, since that would take 2^56 rows. Saying `+%` lets the loop use vectors.
simd fn add_row(edit sums: [u64], row: [u8]) {
  require row.size == sums.size
  claim every x, sum in sums { sum <= (old sums)[x] + 255 }

  for x in 0..sums.size { sums[x] = sums[x] +% u64(row[x]) }
}

// Returns the average over a square of pixels, given the sum of each of its columns.
inline fn mean_gray(column_sums: [u64]) -> u8 {
  proved require 1 <= column_sums.size * column_sums.size <= 1 << 56
  proved require column_sums.all(sum => sum <= 255 * column_sums.size)

  area = u64(column_sums.size * column_sums.size)
  prove column_sums.sum() <= 255 * area and area <= 1 << 56
  u8((column_sums.sum() + area / 2) / area)
}

// Whether a point, in the image's pixels, is on the plane.
pub fn Plane.covers(self, point: Point) -> Bool {
  cell = F64(@cell_size)
  0.0 <= point.x <= F64(@width) * cell and 0.0 <= point.y <= F64(@height) * cell
}

// Returns the gray at a point, in the image's pixels, where the first pixel's center is (0.5, 0.5).
// Beyond an edge, it's the gray of that edge.
pub fn Plane.gray_at(self, point: Point) -> F64 {
  (left, right, across) = neighbors(point.x / F64(@cell_size), @width)
  (top, bottom, down) = neighbors(point.y / F64(@cell_size), @height)
  above = blend(F64(@cells[top * @width + left]), F64(@cells[top * @width + right]), across)
  below = blend(F64(@cells[bottom * @width + left]), F64(@cells[bottom * @width + right]), across)
  blend(above, below, down)
}

// Returns the cells on each side of a position, and how far it is from the first to the second.
fn neighbors(position: F64, count: Extent) -> (Int, Int, F64) {
  claim 0 <= result.0 <= result.1 < count

  offset = position - 0.5
  first = offset.to_int_clamped(0, count - 1)
  fraction = offset - F64(first)
  if fraction > 0.0 and first + 1 < count {
    (first, first + 1, fraction)
  } else {
    (first, first, 0.0)
  }
}

fn blend(from: F64, to: F64, fraction: F64) -> F64 { from + (to - from) * fraction }
