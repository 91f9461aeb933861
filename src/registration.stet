// Lines a scan up with its template. Every way that the corners could lie is tried, and the sheet
// is accepted only if the print rules out all but one.

import ./corners
import ./geometry { Point }
import ./image { Image, Plane }
import ./oval { Oval, absorbed }
import ./problem { Problem }
import ./ranks { quantile }
import ./rings
import ./sharpness
import ./squares
import ./template { Template }
import ./warp { Sighting, Warp }

// A bubble, as it was found in the image.
pub data Site { oval: Oval, label: u8, has_ring: Bool }

pub data Registration {
  plane: Plane,
  // The share of the paper's light that a corner mark absorbs. It's small in a faint scan.
  contrast: F64,
  // How far the sheet is turned, clockwise, from -180 to 180.
  degrees: F64,
  // How many pixels a sharp edge is blurred over.
  edge_width: F64,
  // The bubbles of each question.
  sites: List<List<Site>>,
}

// Dark cutoffs come first, since they also separate a mark from pencil that touches it.
const cutoffs = [0.3, 0.5, 0.7, 0.82, 0.92]

// How many cells the planes have across a corner mark, and across a bubble.
const cells_in_mark = 21.0
const cells_in_bubble = 16.0

// If a bubble is narrower than this, in pixels or in blurred edges, a tick in it looks like an
// erasure.
const least_pixels_in_bubble = 12.0
const least_edges_in_bubble = 5.5

pub fn register(template: Template, image: Image) -> Registration fails Problem {
  claim if succeeds { accept returned _ }

  largest_mark = corners.largest_mark(template, image.diagonal())
  overview = image.shrink(largest_mark / cells_in_mark)

  var furthest = Problem.no_corner_marks
  for cutoff in cutoffs {
    var plausible = List<Registration>()
    for placement in corners.placements(template, squares.find(overview, largest_mark, cutoff)) {
      if furthest == :no_corner_marks { furthest = :orientation_unknown }
      warp = Warp.from_corners(template.corners, placement) else continue
      contrast = corner_contrast(template, overview, warp)
      if not shows_orientation_marks(template, overview, warp, contrast) { continue }

      furthest = :rings_misplaced
      candidate = fit_rings(template, image, warp, contrast) else continue

      // A rival counts even if it's too poor to read, so that a near tie isn't settled by damage.
      if candidate.lacks_at_most(10) { plausible.push(candidate) }
      if plausible.size == 2 { break }
    }

    if not plausible.is_empty() { return accept(plausible) }
  }

  fail furthest
}

fn accept(take plausible: List<Registration>) -> Registration fails Problem {
  claim if plausible.size != 1 { fails }

  if plausible.size != 1 { fail :orientation_unknown }
  only = plausible.remove(0)
  if only.is_too_coarse() { fail :too_coarse }

  // A grid that has slipped by a whole row or column still matches nearly everywhere, and would
  // give each answer to its neighbor. The rings that are missing at its edge are the only sign.
  has_every_question = only.sites.all(question => question.any(site => site.has_ring))
  if not (has_every_question and only.lacks_at_most(2)) { fail :rings_misplaced }
  only
}

// Whether no more than this percentage of the rings are missing.
fn Registration.lacks_at_most(self, percent: Int) -> Bool {
  missing = @sites.sum(question => question.count(site => not site.has_ring))
  missing * 100 <= percent * @sites.sum(question => question.size)
}

fn Registration.is_too_coarse(self) -> Bool {
  least_width = max(least_pixels_in_bubble, least_edges_in_bubble * @edge_width)
  @sites.any(question => question.any(site => site.oval.width() < least_width))
}

fn place_mark(template: Template, warp: Warp, center: Point) -> Oval {
  Oval.place(warp, center, template.mark_size, template.mark_size)
}

// Returns the share of the paper's light that's absorbed where a solid mark should be.
fn mark_contrast(template: Template, plane: Plane, warp: Warp, center: Point) -> F64 {
  mark = place_mark(template, warp, center)
  absorbed(quantile(mark.grays_around(plane, 0.5), 0.75), mark.paper_around(plane, 1.8))
}

fn corner_contrast(template: Template, plane: Plane, warp: Warp) -> F64 {
  template.corners.sum(corner => mark_contrast(template, plane, warp, corner)) / 4.0
}

fn shows_orientation_marks(template: Template, plane: Plane, warp: Warp, contrast: F64) -> Bool {
  contrast > 0.0 and template.orientation_marks.all(mark => {
    mark_contrast(template, plane, warp, mark) >= contrast / 2.0
  })
}

// Bends the warp to the rings that are found near their places, and then looks for each again.
fn fit_rings(template: Template, image: Image, flat: Warp, contrast: F64) -> Registration? {
  plane = image.shrink(place_bubble(template, flat, template.corners[0]).width() / cells_in_bubble)
  scale = rings.best_scale(plane, some_bubbles(template, flat))
  (width, height) = (template.bubble_width * scale, template.bubble_height * scale)

  var sightings = List<Sighting>()
  for question in template.questions {
    for bubble in question.bubbles {
      expected = Oval.place(flat, bubble.center, width, height)
      offset = rings.best_offset(plane, expected, :wide)
      if not rings.is_present(plane, expected.moved(offset), contrast) { continue }
      shift = Point { x: offset.x * width / 2.0, y: offset.y * height / 2.0 }
      sightings.push(Sighting { point: bubble.center, shift })
    }
  }

  bent = try flat.bent_to(sightings, 0.06 * min(width, height))
  sites = template.questions.map(question => question.bubbles.map(bubble => {
    expected = Oval.place(bent, bubble.center, width, height)
    oval = expected.moved(rings.best_offset(plane, expected, :narrow))
    Site { oval, label: bubble.label, has_ring: rings.is_present(plane, oval, contrast) }
  }))

  corner_marks = template.corners.map(corner => place_mark(template, flat, corner))
  edge_width = sharpness.edge_width(plane, corner_marks)
  Registration { plane, contrast, degrees: degrees_turned(template, flat), edge_width, sites }
}

fn place_bubble(template: Template, warp: Warp, center: Point) -> Oval {
  Oval.place(warp, center, template.bubble_width, template.bubble_height)
}

// Returns 16 bubbles from all over the form, or all of them if it has fewer.
fn some_bubbles(template: Template, warp: Warp) -> List<Oval> {
  centers = template.questions.flat_map(question => question.bubbles.map(bubble => bubble.center))
  count = min(centers.size, 16)
  List.filled_by(count, at => place_bubble(template, warp, centers[at * centers.size / count]))
}

fn degrees_turned(template: Template, warp: Warp) -> F64 {
  (first, third) = (template.corners[0], template.corners[2])
  turn = warp.apply(third).minus(warp.apply(first)).over(third.minus(first))
  turn.y.atan2(turn.x).to_degrees()
}
