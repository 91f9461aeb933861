// Looks for a form's rings near where a warp puts them, so that the warp can be bent to fit.

import ./corners { Corner }
import ./geometry { Point, origin }
import ./image { Bitmap, Plane }
import ./oval { Oval }
import ./rings
import ./sharpness
import ./template { Template }
import ./warp { Sighting, Warp }

// How many cells the plane has across a bubble.
const cells_in_bubble = 16.0

// A lost corner is found from this many rings. It's prime, so that they aren't all one letter.
const rings_for_corner = 97
const most_rounds = 8

pub data Spotter {
  plane: Plane,
  // The share of the paper's light that a corner mark absorbs.
  contrast: F64,
  // How much the gray of bare paper varies in the plane.
  noise: F64,
  // The size of a ring in the template, and how many times as large it's printed.
  size: Point,
  scale: F64,
}

pub fn Spotter.new(
  template: Template,
  image: Bitmap,
  flat: Warp,
  corner_marks: [Oval],
  contrast: F64,
) -> Spotter {
  require not corner_marks.is_empty()

  plane = image.shrink(place_bubble(template, flat, template.corners[0]).width() / cells_in_bubble)
  noise = sharpness.noise(plane, corner_marks)
  scale = rings.best_scale(plane, some_bubbles(template, flat))
  Spotter {
    plane,
    contrast,
    noise,
    scale,
    size: Point { x: template.bubble_width, y: template.bubble_height },
  }
}

// Returns the scale of just the rings that show. On a damaged sheet, the hidden ones can outvote
// them.
pub fn Spotter.visible_scale(self, template: Template, flat: Warp) -> F64 {
  showing =
    some_bubbles(template, flat).filter(ring => rings.shows_near(@plane, ring, @contrast, @noise))
  rings.best_scale(@plane, showing)
}

fn some_bubbles(template: Template, warp: Warp) -> List<Oval> {
  template.some_centers(16).map(center => place_bubble(template, warp, center))
}

pub fn Spotter.width(self) -> F64 { @size.x * @scale }
pub fn Spotter.height(self) -> F64 { @size.y * @scale }

fn place_bubble(template: Template, warp: Warp, center: Point) -> Oval {
  Oval.place(warp, center, template.bubble_width, template.bubble_height)
}

// Returns a sighting of each of these rings that's found.
pub fn Spotter.sight(self, warp: Warp, centers: [Point]) -> List<Sighting> {
  centers.filter_map(center => {
    expected = Oval.place(warp, center, @width(), @height())
    offset = rings.best_offset(@plane, expected, :wide)
    if not rings.is_present(@plane, expected.moved(offset), @contrast, @noise) { return none }
    shift = Point { x: offset.x * @width() / 2.0, y: offset.y * @height() / 2.0 }
    some(Sighting { point: center, shift: warp.shift_at(center).plus(shift) })
  })
}

// How far a true sighting may be from its ring, in the template's units.
pub fn Spotter.tolerance(self) -> F64 { 0.06 * min(@width(), @height()) }

// Returns where the rings say that a lost corner mark was. `flat` fits the other three, and is far
// out near that corner if the page is tilted. So each round looks again, where the rings that were
// found so far lead.
pub fn Spotter.find_corner(self, template: Template, flat: Warp, lost: Corner) -> Point {
  centers = template.some_centers(rings_for_corner)
  marks = corners.remaining(template, lost).map(point => Sighting { point, shift: origin })
  var warp = copy flat, found = 0
  for _ in 0..most_rounds {
    sightings = @sight(warp, centers)
    if sightings.size <= found { break }
    found = sightings.size

    // Each mark counts for several rings.
    pinned = sightings + marks.flat_map(mark => List.filled(10, mark))
    warp = warp.bent_to(pinned, @tolerance(), :gentle) else break
  }

  warp.apply(template.corners[lost])
}
