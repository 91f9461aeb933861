// Finds the solid dark squares in an image, at any angle.

import ./geometry { Point, origin }
import ./image { Extent, Plane }

// In the image's pixels.
pub data Square { center: Point, side: F64 }

// A cell counts as dark if it has less than `cutoff` times the gray of the paper around it.
// `largest_side` is in pixels.
pub fn find(plane: Plane, largest_side: F64, cutoff: F64) -> List<Square> {
  // A tile that's twice as wide as any square always has some paper in it.
  tile_size = (2.0 * largest_side / F64(plane.cell_size)).to_int_clamped(1)
  var is_dark = dark_cells(plane, tile_size, cutoff), squares = List<Square>(), blob = List<Size>()
  for start in 0..is_dark.size {
    if not is_dark[start] { continue }
    take_blob(edit is_dark, plane.width, start, edit blob)
    if as_square(plane, blob, largest_side) is some(square) { squares.push(square) }
  }

  squares
}

// Each tile has its own paper gray, so that uneven light doesn't hide a mark.
fn dark_cells(plane: Plane, tile_size: Int, cutoff: F64) -> List<Bool> {
  require tile_size >= 1

  var is_dark = List.filled(plane.cells.size, false)
  for rows in split_evenly(plane.height, tile_size) {
    for columns in split_evenly(plane.width, tile_size) {
      limit = (F64(paper_gray(plane, rows, columns)) * cutoff).to_int_clamped(0, 255)
      for y in rows.start..rows.end {
        for at in y * plane.width + columns.start..y * plane.width + columns.end {
          is_dark[at] = plane.cells[at] < limit
        }
      }
    }
  }

  is_dark
}

data Span { start: Size, end: Size } where start <= end

// No part is shorter than `least`, unless the whole is.
fn split_evenly(length: Extent, least: Int) -> List<Span> {
  require least >= 1
  claim result.all(part => part.end <= length)

  count = max(length / least, 1)
  List.filled_by(count, at => Span {
    start: Size(i128(at) * length / count),
    end: Size(i128(at + 1) * length / count),
  })
}

// Returns the gray that a tenth of a tile's cells are lighter than.
fn paper_gray(plane: Plane, rows: Span, columns: Span) -> Int {
  require rows.end <= plane.height, columns.end <= plane.width

  var histogram = [Size(0); 256]
  for y in rows.start..rows.end {
    invariant histogram.all(count => count <= y * plane.width)

    for at in y * plane.width + columns.start..y * plane.width + columns.end {
      invariant histogram.all(count => count <= at)

      histogram[plane.cells[at]] += 1
    }
  }

  var remaining = (rows.end - rows.start) * (columns.end - columns.start) / 10
  for gray in reverse 1..256 {
    remaining -= histogram[gray]
    if remaining < 0 { return gray }
  }

  0
}

// Replaces `blob` with the dark cells that are connected to `start`, and clears them in `is_dark`.
fn take_blob(edit is_dark: [Bool], width: Extent, start: Size, edit blob: List<Size>) {
  require start < is_dark.size

  blob.clear()
  blob.push(start)
  is_dark[start] = false

  var visited = 0
  while visited < blob.size {
    // A cell is cleared as it joins the blob, so it's only visited once.
    decreases is_dark.count(dark => dark) + blob.size - visited

    at = blob[visited]
    visited += 1
    left = if at % width > 0 { at - 1 } else { at }
    right = if at % width < width - 1 { at + 1 } else { at }
    for next in [left, right, at - width, at + width] {
      if 0 <= next < is_dark.size and is_dark[next] {
        is_dark[next] = false
        blob.push(next)
      }
    }
  }
}

// Tells a square from other shapes by its moments, which don't depend on how it's turned.
fn as_square(plane: Plane, blob: [Size], largest_side: F64) -> Square? {
  area = F64(blob.size)
  side = area.sqrt() * F64(plane.cell_size)
  if blob.size < 16 or side > largest_side { return none }

  var total = origin
  for at in blob { total = total.plus(cell_center(plane, at)) }
  center = total.scaled(1.0 / area)

  var spread = 0.0, twofold = origin, far_spread = 0.0, fourfold = origin
  for at in blob {
    offset = cell_center(plane, at).minus(center)
    squared = offset.times(offset)
    spread += offset.dot(offset)
    twofold = twofold.plus(squared)
    far_spread += squared.dot(squared)
    fourfold = fourfold.plus(squared.times(squared))
  }

  // For a perfect square these ratios are 1, 0 and 0.43. For a filled bubble the last is near 0.
  is_solid = area * area / (6.0 * spread) > 0.88
  is_even = twofold.length() / spread < 0.2
  has_corners = fourfold.length() / far_spread > 0.22
  if not (is_solid and is_even and has_corners) { return none }
  Square { center: center.scaled(F64(plane.cell_size)), side }
}

fn cell_center(plane: Plane, at: Size) -> Point {
  Point { x: F64(at % plane.width) + 0.5, y: F64(at / plane.width) + 0.5 }
}
