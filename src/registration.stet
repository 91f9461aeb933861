// Lines a scan up with its template. Every way that the corners could lie is tried, and the sheet
// is accepted only if the print rules out all but one. If four corner marks don't fit, three may.

import ./corners { Corner, Placement, Triple }
import ./geometry { Point }
import ./image { Bitmap, Plane }
import ./outline
import ./oval { Oval, absorbed }
import ./problem { Problem }
import ./ranks { quantile }
import ./rings
import ./sharpness
import ./slips
import ./spotter { Spotter, some_bubbles }
import ./squares { Square }
import ./template { Bubble, Template }
import ./warp { Warp }

// A bubble, as it was found in the image.
pub data Site {
  oval: Oval,
  label: u8,
  has_ring: Bool,
  // The gray of the paper just outside the ring, and of the lighter part of what's just inside it.
  gray_around: F64,
  gray_inside: F64,
}

// Where the rings should be. Their size is in the template's units.
pub data Grid { warp: Warp, ring_width: F64, ring_height: F64 }

pub data Registration {
  plane: Plane,
  grid: Grid,
  // The share of the paper's light that a corner mark absorbs. It's small in a faint scan.
  contrast: F64,
  // How far the sheet is turned, clockwise, from -180 to 180.
  degrees: F64,
  // How many pixels a sharp edge is blurred over.
  edge_width: F64,
  // How much the gray of bare paper varies in the plane.
  noise: F64,
  // The corner whose mark wasn't used, if there is one.
  lost_corner: Corner?,
  // The bubbles of each question.
  sites: List<List<Site>>,
}

pub fn Registration.has_sites(self) -> Bool { not @sites.is_empty() and not @sites[0].is_empty() }

// Dark cutoffs come first, since they also separate a mark from pencil that touches it.
const cutoffs = [0.3, 0.5, 0.7, 0.82, 0.92]

// How many cells the overview has across a corner mark.
const cells_in_mark = 21.0

// If a bubble is narrower than this, in pixels or in blurred edges, a tick in it looks like an
// erasure.
const least_pixels_in_bubble = 12.0
const least_edges_in_bubble = 5.5

// What comes of supposing that the corners lie one way.
type Trial = lacks_corners | lacks_marks | lacks_rings | fits(Registration)

pub fn register(template: Template, image: Bitmap) -> Registration fails Problem {
  spec seen = overview_of(template, image)

  // Of all the ways that the corners were seen to lie at some cutoff, no other fits.
  claim if succeeds and result.lost_corner is none {
    any cutoff in cutoffs {
      is_only_fit(
        result,
        all_trials(template, image, seen, placements_at(template, image, seen, cutoff)),
      )
    }
  }

  // Of all the ways that three were first seen to lie at some cutoff, none fits another way up.
  claim if succeeds and result.lost_corner is not none {
    any triples in triples_by_cutoff(template, image, seen) {
      is_only_way_up(result, triple_trials(template, image, seen, triples))
    }
  }

  claim if succeeds {
    has_own_sites(result, template) and lacks_a_tenth_at_most(result)
  }

  // A sheet that lacks a corner, over 2% of its rings or a whole question was checked for a slip.
  claim if succeeds and result.may_have_slipped(template) {
    result.lost_corner is none
      and result.all_sites().count(site => not site.has_ring) * 50 <= result.all_sites().size
      and every question in result.sites {
        any site in question { site.has_ring }
      }
  }

  overview = overview_of(template, image)
  var furthest = Problem.no_corner_marks
  for cutoff in cutoffs {
    placements = placements_at(template, image, overview, cutoff)
    if placements.is_empty() { continue }
    match try_each(template, image, overview, placements) {
      :lacks_corners => {}
      :lacks_marks => if furthest == :no_corner_marks { furthest = :orientation_unknown }
      :lacks_rings => furthest = :rings_misplaced
      :fits(only) => return accept(template, without_false_corner(template, image, overview, only))
    }
  }

  match try_triples(template, image, overview) {
    :fits(best) => accept(template, best)
    :lacks_rings => fail :rings_misplaced
    :lacks_marks if furthest == :no_corner_marks => fail :orientation_unknown
    else => fail furthest
  }
}

// Returns the best fit of three marks at the first cutoff that has one, or else the trial that got
// furthest.
fn try_triples(template: Template, image: Bitmap, overview: Plane) -> Trial fails Problem {
  claim if succeeds and result is :fits(sheet) {
    sheet.lost_corner is not none
      and has_own_sites(sheet, template)
      and lacks_a_tenth_at_most(sheet)
      and any triples in triples_by_cutoff(template, image, overview) {
        is_only_way_up(sheet, triple_trials(template, image, overview, triples))
      }
  }

  var lacks_rings = false, lacks_marks = false
  for triples in triples_by_cutoff(template, image, overview) {
    trials = triple_trials(template, image, overview, triples)
    if best_fit(template, trials) is some(best) { return :fits(best) }
    if trials.any(trial => trial is :lacks_rings) { lacks_rings = true }
    if trials.any(trial => trial is :lacks_marks) { lacks_marks = true }
  }

  if lacks_rings { :lacks_rings } else if lacks_marks { :lacks_marks } else { :lacks_corners }
}

// A fold can show another square near a lost corner mark. The page then has to be bent far to fit
// its rings, which puts some of them out of true, and makes the marks seem blurred.
fn without_false_corner(
  template: Template,
  image: Bitmap,
  overview: Plane,
  take sheet: Registration,
) -> Registration fails Problem {
  claim if succeeds {
    identical(result, sheet)
      or (try_triples(template, image, overview) is :fits(best) and identical(result, best))
  }

  most_strain = sheet.strain(template) / 2.0 - 0.05 * template.bubble_width
  is_suspect = most_strain > 0.0 and (sheet.bends_one_corner(template) or sheet.is_too_coarse())
  if not is_suspect { return sheet }

  :fits(rival) = try_triples(template, image, overview) else return sheet
  if rival.strain(template) < most_strain and rival.missing_rings() <= sheet.missing_rings() {
    rival
  } else {
    sheet
  }
}

// Whether the rings put one corner well away from its mark, and agree with the other three.
fn Registration.bends_one_corner(self, template: Template) -> Bool {
  shifts = template.corners.map(corner => @grid.warp.shift_at(corner).length())
  quantile(shifts, 1.0) > max(template.bubble_width / 2.0, 2.0 * quantile(shifts, 0.5))
}

// Returns the farthest that a ring is from where the corners put it, in the template's units.
fn Registration.strain(self, template: Template) -> F64 {
  template.centers().map(center => @grid.warp.shift_at(center).length()).max() else 0.0
}

// Returns the fit that shows the most rings, or fails if another is a different way up. Several fit
// the same way up if a false square lies near the lost corner.
fn best_fit(template: Template, trials: [Trial]) -> Registration? fails Problem {
  claim if succeeds and result is some(sheet) { is_only_way_up(sheet, trials) }

  fits = trials.filter_map(trial => if trial is :fits(sheet) { some(copy sheet) } else { none })
  best = try fits.min_by(sheet => (sheet.missing_rings(), sheet.strain(template)))
  if trials.any(trial => trial is :fits(other) and not other.is_turned_like(best)) {
    fail :orientation_unknown
  }

  best
}

fn Registration.is_turned_like(self, other: Registration) -> Bool {
  (@degrees - other.degrees).to_radians().cos() > 0.9
}

// Returns the trial that got furthest, or fails as soon as two fit.
fn try_each(template: Template, image: Bitmap, overview: Plane, placements: [Placement]) -> Trial
    fails Problem {
  spec trials = all_trials(template, image, overview, placements)

  claim if fit_count(trials) >= 2 { fails :orientation_unknown } else { succeeds }
  claim if succeeds { (result is :fits(_)) == (fit_count(trials) == 1) }
  claim if succeeds and result is :fits(sheet) {
    is_only_fit(sheet, trials) and has_own_sites(sheet, template) and lacks_a_tenth_at_most(sheet)
  }

  var furthest = Trial.lacks_marks
  for at, placement in placements {
    invariant fit_count(trials[..at]) == if furthest is :fits(_) { 1 } else { 0 }
    invariant if furthest is :fits(sheet) {
      has_fit(trials, sheet) and has_own_sites(sheet, template) and lacks_a_tenth_at_most(sheet)
    }

    trial = try_placement(template, image, overview, placement, none)
    if trial is :lacks_marks { continue }
    if furthest is not :fits(_) {
      furthest = trial
    } else if trial is :fits(_) {
      fail :orientation_unknown
    }
  }

  furthest
}

spec fn all_trials(
  template: Template,
  image: Bitmap,
  overview: Plane,
  placements: [Placement],
) -> [Trial] {
  placements.map(placement => try_placement(template, image, overview, placement, none))
}

spec fn fit_count(trials: [Trial]) -> Int { trials.count(trial => trial is :fits(_)) }

spec fn has_fit(trials: [Trial], sheet: Registration) -> Bool {
  any trial in trials { trial is :fits(fitted) and identical(fitted, sheet) }
}

spec fn is_only_fit(sheet: Registration, trials: [Trial]) -> Bool {
  fit_count(trials) == 1 and has_fit(trials, sheet)
}

spec fn is_only_way_up(sheet: Registration, trials: [Trial]) -> Bool {
  has_fit(trials, sheet) and every trial in trials {
    if trial is :fits(other) { other.is_turned_like(sheet) }
  }
}

pub spec fn lacks_a_tenth_at_most(sheet: Registration) -> Bool {
  sheet.all_sites().count(site => not site.has_ring) * 10 <= sheet.all_sites().size
}

// Each site was looked for where the template puts that very bubble.
pub spec fn has_own_sites(sheet: Registration, template: Template) -> Bool {
  sheet.sites.size == template.questions.size and every at, question in template.questions {
    sheet.sites[at].size == question.bubbles.size and every choice, bubble in question.bubbles {
      identical(
        sheet.sites[at][choice],
        find_site(sheet.plane, sheet.grid, sheet.contrast, sheet.noise, bubble),
      )
    }
  }
}

fn overview_of(template: Template, image: Bitmap) -> Plane {
  image.shrink(corners.largest_mark(template, image.diagonal()) / cells_in_mark)
}

fn placements_at(
  template: Template,
  image: Bitmap,
  overview: Plane,
  cutoff: F64,
) -> List<Placement> {
  corners.placements(template, squares_at(template, image, overview, cutoff))
}

fn squares_at(template: Template, image: Bitmap, overview: Plane, cutoff: F64) -> List<Square> {
  squares.find(overview, corners.largest_mark(template, image.diagonal()), cutoff)
}

// Returns the threes of squares that could be corner marks, by the first cutoff that shows them.
fn triples_by_cutoff(template: Template, image: Bitmap, overview: Plane) -> List<List<Triple>> {
  var groups = List<List<Triple>>()
  for cutoff in cutoffs {
    triples = corners.triples(template, squares_at(template, image, overview, cutoff))
    fresh =
      triples.filter(triple => groups.all(group => not group.any(seen => seen.is_like(triple))))
    groups.push(fresh)
  }

  groups
}

fn triple_trials(
  template: Template,
  image: Bitmap,
  overview: Plane,
  triples: [Triple],
) -> List<Trial> {
  triples.map(triple => try_triple(template, image, overview, triple))
}

// Three marks don't show how the page is tilted, so the rings are asked where the fourth was.
fn try_triple(template: Template, image: Bitmap, overview: Plane, triple: Triple) -> Trial {
  Triple { placement, lost } = triple
  flat = Warp.from_corners(template.corners, placement) else return :lacks_corners
  contrast = corner_contrast(template, overview, flat, lost)
  var spotter = Spotter(template, image, flat, corner_marks(template, flat, lost), contrast)
  if spotter.find_corner(template, flat, lost) is some(corner) {
    var completed = placement
    completed[lost] = corner
    return try_placement(template, image, overview, completed, lost)
  }

  // Any three blots may lie as corners do. With no rings, only an orientation mark vouches for
  // them.
  has_marks = not template.orientation_marks.is_empty()
    and has_dark_marks(template, overview, flat, contrast)
    and has_square_marks(template, spotter.plane, flat, lost)
  if has_marks { :lacks_rings } else { :lacks_corners }
}

fn try_placement(
  template: Template,
  image: Bitmap,
  overview: Plane,
  placement: Placement,
  lost: Corner?,
) -> Trial {
  // It fits if it shows every orientation mark and 90% of the rings, and nothing else is asked. So
  // a rival counts even if it's too poor to read, and a near tie isn't settled by damage.
  claim (result is :fits(_))
    == (Warp.from_corners(template.corners, placement) is some(flat)
      and has_dark_marks(template, overview, flat, corner_contrast(template, overview, flat, lost))
      and fit_rings(template, image, flat, lost, corner_contrast(template, overview, flat, lost))
        is some(sheet)
      and has_square_marks(template, sheet.plane, flat, lost)
      and lacks_a_tenth_at_most(sheet))
  claim if result is :fits(sheet) {
    has_own_sites(sheet, template) and sheet.lost_corner == lost and lacks_a_tenth_at_most(sheet)
  }

  warp = Warp.from_corners(template.corners, placement) else return :lacks_marks
  contrast = corner_contrast(template, overview, warp, lost)
  if not has_dark_marks(template, overview, warp, contrast) { return :lacks_marks }

  candidate = fit_rings(template, image, warp, lost, contrast) else return :lacks_rings

  // A shape is judged in the rings' plane, since the overview may have only a few cells across it.
  if not has_square_marks(template, candidate.plane, warp, lost) { return :lacks_marks }
  if candidate.lacks_at_most(10) { :fits(candidate) } else { :lacks_rings }
}

fn accept(template: Template, take only: Registration) -> Registration fails Problem {
  claim if succeeds { identical(result, only) }
  claim if succeeds {
    only.is_nearly_whole() or not only.may_have_slipped(template)
  }

  if only.is_too_coarse() { fail :too_coarse }
  if not only.is_nearly_whole() and only.may_have_slipped(template) { fail :rings_misplaced }
  only
}

// Whether the grid is held by four marks, and shows too many rings to have slipped.
fn Registration.is_nearly_whole(self) -> Bool {
  @lost_corner is none
    and @lacks_at_most(2)
    and @sites.all(question => question.any(site => site.has_ring))
}

fn Registration.may_have_slipped(self, template: Template) -> Bool {
  slips.is_possible(
    template,
    center => find_site(@plane, @grid, @contrast, @noise, Bubble { center }).has_ring,
  )
}

pub fn Registration.all_sites(self) -> List<Site> {
  claim if @has_sites() { not result.is_empty() }

  @sites.flat_map(question => question)
}

pub fn Registration.missing_rings(self) -> Int { @all_sites().count(site => not site.has_ring) }

// Whether no more than this percentage of the rings are missing.
fn Registration.lacks_at_most(self, percent: u8) -> Bool {
  @missing_rings() * 100 <= percent * @all_sites().size
}

fn Registration.is_too_coarse(self) -> Bool {
  least_width = max(least_pixels_in_bubble, least_edges_in_bubble * @edge_width)
  @sites.any(question => question.any(site => site.oval.width() < least_width))
}

fn place_mark(template: Template, warp: Warp, center: Point) -> Oval {
  Oval.place(warp, center, template.mark_size, template.mark_size)
}

fn corner_marks(template: Template, warp: Warp, lost: Corner?) -> List<Oval> {
  corners.remaining(template, lost).map(corner => place_mark(template, warp, corner))
}

// Returns the share of the paper's light that's absorbed where a solid mark should be.
fn mark_contrast(template: Template, plane: Plane, warp: Warp, center: Point) -> F64 {
  mark = place_mark(template, warp, center)
  absorbed(quantile(mark.grays_around(plane, 0.5), 0.75), mark.paper_around(plane, 1.8))
}

fn corner_contrast(template: Template, plane: Plane, warp: Warp, lost: Corner?) -> F64 {
  contrasts =
    corners.remaining(template, lost).map(corner => mark_contrast(template, plane, warp, corner))

  // One that's much paler than the rest is worn or taped over, or shows through a fold.
  second_palest = quantile(contrasts, 0.5)
  sound = contrasts.filter(contrast => contrast >= 0.8 * second_palest)
  sound.sum() / F64(sound.size)
}

fn has_dark_marks(template: Template, plane: Plane, warp: Warp, contrast: F64) -> Bool {
  contrast > 0.0 and template.orientation_marks.all(mark => {
    mark_contrast(template, plane, warp, mark) >= contrast / 2.0
  })
}

// Whether each orientation mark is a solid square, about as large as the corner marks are printed.
fn has_square_marks(template: Template, plane: Plane, warp: Warp, lost: Corner?) -> Bool {
  corner_sides = corners.remaining(template, lost).map(corner => {
    (_, width, height) = measure_mark(template, plane, warp, corner)
    (width + height) / 2.0
  })

  corner_side = quantile(corner_sides, 0.5)
  template.orientation_marks.all(mark => {
    (box, width, height) = measure_mark(template, plane, warp, mark)
    outline.is_solid(plane, box)
      and is_within(width, height, 1.2)
      and is_within((width + height) / 2.0, corner_side, corners.size_tolerance)
  })
}

// Returns a mark's outline, and its width and height as shares of what the template gives.
fn measure_mark(template: Template, plane: Plane, warp: Warp, center: Point) -> (Oval, F64, F64) {
  expected = place_mark(template, warp, center)
  box = outline.fit(plane, expected)
  (box, box.across.length() / expected.across.length(), box.down.length() / expected.down.length())
}

fn is_within(length: F64, other: F64, factor: F64) -> Bool {
  max(length, other) <= factor * min(length, other)
}

fn fit_rings(
  template: Template,
  image: Bitmap,
  flat: Warp,
  lost: Corner?,
  contrast: F64,
) -> Registration? {
  claim if result is some(sheet) { has_own_sites(sheet, template) and sheet.lost_corner == lost }

  var spotter = Spotter(template, image, flat, corner_marks(template, flat, lost), contrast)
  spotter.scale = rings.best_scale(spotter.plane, some_bubbles(template, flat))
  sheet = try bend_to_rings(template, spotter, flat, lost)
  if sheet.is_nearly_whole() { return sheet }

  scale = rings.best_scale(spotter.plane, spotter.visible_bubbles(template, flat))
  if scale == spotter.scale { return sheet }
  bend_to_rings(template, Spotter { ..spotter, scale }, flat, lost)
}

// Bends the warp to the rings that are found near their places, and then looks for each again.
fn bend_to_rings(template: Template, spotter: Spotter, flat: Warp, lost: Corner?) -> Registration? {
  claim if result is some(sheet) { has_own_sites(sheet, template) and sheet.lost_corner == lost }

  Spotter { plane, contrast, noise, .. } = spotter
  bent = try flat.bent_to(spotter.sight(flat, template.centers()), spotter.tolerance())
  grid = Grid { warp: bent, ring_width: spotter.width(), ring_height: spotter.height() }
  sites = template.questions.map(
    question => question.bubbles.map(bubble => find_site(plane, grid, contrast, noise, bubble))
  )

  Registration {
    plane,
    grid,
    contrast,
    degrees: degrees_turned(template, flat),
    edge_width: sharpness.edge_width(plane, corner_marks(template, flat, lost)),
    noise,
    lost_corner: lost,
    sites,
  }
}

fn find_site(plane: Plane, grid: Grid, contrast: F64, noise: F64, bubble: Bubble) -> Site {
  expected = Oval.place(grid.warp, bubble.center, grid.ring_width, grid.ring_height)
  oval = expected.moved(rings.best_offset(plane, expected, :narrow))
  Site {
    oval,
    label: bubble.label,
    has_ring: rings.shows(plane, oval, contrast, noise),
    gray_around: oval.paper_around(plane, rings.paper_radius),
    gray_inside: oval.paper_around(plane, rings.inside_radius),
  }
}

fn degrees_turned(template: Template, warp: Warp) -> F64 {
  (first, third) = (template.corners[0], template.corners[2])
  turn = warp.apply(third).minus(warp.apply(first)).over(third.minus(first))
  turn.y.atan2(turn.x).to_degrees()
}
