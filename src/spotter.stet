// Looks for a form's rings near where a warp puts them, so that the warp can be bent to fit.

import ./corners { Corner }
import ./geometry { Point, origin }
import ./image { Bitmap, Plane }
import ./oval { Oval }
import ./rings
import ./sharpness
import ./template { Template }
import ./warp { Sighting, Warp }

// How many cells the plane has across a bubble.
const cells_in_bubble = 16.0

// A lost corner is found from this many rings. It's prime, so that they aren't all one letter.
const rings_for_corner = 97
const most_rounds = 8

pub data Spotter {
  plane: Plane,
  // The share of the paper's light that a corner mark absorbs.
  contrast: F64,
  // How much the gray of bare paper varies in the plane.
  noise: F64,
  // The size of a ring in the template, and how many times as large it's printed.
  size: Point,
  scale: F64,
}

// It takes the rings to be as large as the template says.
pub fn Spotter.new(
  template: Template,
  image: Bitmap,
  flat: Warp,
  corner_marks: [Oval],
  contrast: F64,
) -> Spotter {
  require not corner_marks.is_empty()

  plane = image.shrink(place_bubble(template, flat, template.corners[0]).width() / cells_in_bubble)
  noise = sharpness.noise(plane, corner_marks)
  size = Point { x: template.bubble_width, y: template.bubble_height }
  Spotter { plane, contrast, noise, size, scale: 1.0 }
}

// Returns where to look for the rings that tell the scale.
pub fn some_bubbles(template: Template, warp: Warp) -> List<Oval> {
  template.some_centers(16).map(center => place_bubble(template, warp, center))
}

// The same, but just those that show. On a damaged sheet, the hidden ones could outvote them.
pub fn Spotter.visible_bubbles(self, template: Template, warp: Warp) -> List<Oval> {
  some_bubbles(template, warp).filter(ring => rings.shows_near(@plane, ring, @contrast, @noise))
}

pub fn Spotter.width(self) -> F64 { @size.x * @scale }
pub fn Spotter.height(self) -> F64 { @size.y * @scale }

fn place_bubble(template: Template, warp: Warp, center: Point) -> Oval {
  Oval.place(warp, center, template.bubble_width, template.bubble_height)
}

// Returns a sighting of each of these rings that's found.
pub fn Spotter.sight(self, warp: Warp, centers: [Point]) -> List<Sighting> {
  centers.filter_map(center => {
    expected = Oval.place(warp, center, @width(), @height())
    offset = rings.best_offset(@plane, expected, :wide)
    if not rings.is_present(@plane, expected.moved(offset), @contrast, @noise) { return none }
    shift = Point { x: offset.x * @width() / 2.0, y: offset.y * @height() / 2.0 }
    some(Sighting { point: center, shift: warp.shift_at(center).plus(shift) })
  })
}

// How far a true sighting may be from its ring, in the template's units.
pub fn Spotter.tolerance(self) -> F64 { 0.06 * min(@width(), @height()) }

// Returns where the rings say that a lost corner mark was, or none if most of them aren't there.
// `flat` fits the other three marks, and is far out near that corner if the page is tilted. So each
// round looks again, where the rings that were found so far lead.
pub fn Spotter.find_corner(edit self, template: Template, flat: Warp, lost: Corner) -> Point? {
  visible = @visible_bubbles(template, flat)
  if visible.is_empty() { return none }
  @scale = rings.best_scale(@plane, visible)

  centers = template.some_centers(rings_for_corner)
  marks = corners.remaining(template, lost).map(point => Sighting { point, shift: origin })
  var warp = copy flat, found: Size = 0
  for _ in 0..most_rounds {
    sightings = @sight(warp, centers)
    if sightings.size <= found { break }
    found = sightings.size

    // Each mark counts for several rings.
    pinned = sightings + marks.flat_map(mark => List.filled(10, mark))
    warp = try warp.bent_to(pinned, @tolerance(), :gentle)
    if found == centers.size { break }
  }

  if found * 2 < centers.size { none } else { warp.apply(template.corners[lost]) }
}
