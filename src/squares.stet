// Finds the solid dark squares in an image, at any angle.

import ./geometry { Point, origin }
import ./image { Plane }

// In the image's pixels.
pub data Square { center: Point, side: F64 }

// A cell counts as dark if it has less than `cutoff` times the gray of the paper around it.
// `largest_side` is in pixels.
pub fn find(plane: Plane, largest_side: F64, cutoff: F64) -> List<Square> {
  // A tile that's twice as wide as any square always has some paper in it.
  tile_size = (2.0 * largest_side / F64(plane.cell_size)).to_int_clamped(1)
  var is_dark = dark_cells(plane, tile_size, cutoff), squares = List<Square>(), blob = List<Int>()
  for start in 0..is_dark.size {
    if not is_dark[start] { continue }
    take_blob(edit is_dark, plane.width, start, edit blob)
    if as_square(plane, blob, largest_side) is some(square) { squares.push(square) }
  }

  squares
}

// Each tile has its own paper gray, so that uneven light doesn't hide a mark.
fn dark_cells(plane: Plane, tile_size: Int, cutoff: F64) -> List<Bool> {
  var is_dark = List.filled(plane.cells.size, false)
  for (top, bottom) in split_evenly(plane.height, tile_size) {
    for (left, right) in split_evenly(plane.width, tile_size) {
      var histogram = [0; 256]
      for y in top..bottom {
        for gray in plane.cells[y * plane.width..][left..right] { histogram[gray] += 1 }
      }

      limit = (F64(paper_gray(histogram)) * cutoff).to_int_clamped(0, 255)
      for y in top..bottom {
        for at in y * plane.width + left..y * plane.width + right {
          is_dark[at] = plane.cells[at] < limit
        }
      }
    }
  }

  is_dark
}

// Returns the start and end of each part. No part is shorter than `least`, unless the whole is.
fn split_evenly(length: Int, least: Int) -> List<(Int, Int)> {
  count = max(length / least, 1)
  List.filled_by(count, at => (at * length / count, (at + 1) * length / count))
}

// Returns the gray that a tenth of the cells are lighter than.
fn paper_gray(histogram: [Int; 256]) -> Int {
  var remaining = histogram.sum() / 10
  for gray in reverse 1..256 {
    remaining -= histogram[gray]
    if remaining < 0 { return gray }
  }

  0
}

// Replaces `blob` with the dark cells that are connected to `start`, and clears them in `is_dark`.
fn take_blob(edit is_dark: [Bool], width: Int, start: Int, edit blob: List<Int>) {
  blob.clear()
  blob.push(start)
  is_dark[start] = false

  var visited = 0
  while visited < blob.size {
    at = blob[visited]
    visited += 1
    left = if at % width > 0 { at - 1 } else { at }
    right = if at % width < width - 1 { at + 1 } else { at }
    for next in [left, right, at - width, at + width] {
      if 0 <= next < is_dark.size and is_dark[next] {
        is_dark[next] = false
        blob.push(next)
      }
    }
  }
}

// Tells a square from other shapes by its moments, which don't depend on how it's turned.
fn as_square(plane: Plane, blob: [Int], largest_side: F64) -> Square? {
  area = F64(blob.size)
  side = area.sqrt() * F64(plane.cell_size)
  if blob.size < 16 or side > largest_side { return none }

  var total = origin
  for at in blob { total = total.plus(cell_center(plane, at)) }
  center = total.scaled(1.0 / area)

  var spread = 0.0, twofold = origin, far_spread = 0.0, fourfold = origin
  for at in blob {
    offset = cell_center(plane, at).minus(center)
    squared = offset.times(offset)
    spread += offset.dot(offset)
    twofold = twofold.plus(squared)
    far_spread += squared.dot(squared)
    fourfold = fourfold.plus(squared.times(squared))
  }

  // For a perfect square these ratios are 1, 0 and 0.43. For a filled bubble the last is near 0.
  is_solid = area * area / (6.0 * spread) > 0.88
  is_even = twofold.length() / spread < 0.2
  has_corners = fourfold.length() / far_spread > 0.22
  if not (is_solid and is_even and has_corners) { return none }
  Square { center: center.scaled(F64(plane.cell_size)), side }
}

fn cell_center(plane: Plane, at: Int) -> Point {
  Point { x: F64(at % plane.width) + 0.5, y: F64(at / plane.width) + 0.5 }
}
