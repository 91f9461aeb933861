// Measures the pencil in each bubble. What's printed there is learned from the sheet's own unfilled
// bubbles, so it has this scan's blur and this printer's ink, and is then subtracted.

import ./geometry { Point }
import ./marks { Darkness, Measure }
import ./oval { absorbed }
import ./ranks { quantile }
import ./registration { Registration, Site }
import ./rings { paper_radius }

// The points at which a bubble is sampled, in radii. They stop just short of the ring's line, but
// its blur reaches the outer ones.
const samples = points_within(0.85)

// The ring's blur doesn't reach this far in.
const inner_radius = 0.6

// It takes this many bubbles to tell what's printed in them from what's written in one.
const least_examples = 3

// A peak this dark is more than the same print ever varies by.
const stroke_peak = 180

// The darkness at each of the sample points, where 1 is the sheet's black.
type Picture = List<F64>

// How an unfilled bubble looks.
type Print {
  usual: Picture,
  // As dark as it often gets. The edge of a letter varies with how it falls on the pixels.
  heavy: Picture,
}

fn points_within(radius: F64) -> List<Point> {
  var points = List<Point>()
  for y in -7..=7 {
    for x in -7..=7 {
      point = Point { x: F64(x) / 7.0, y: F64(y) / 7.0 }
      if point.length() <= radius { points.push(point) }
    }
  }

  points
}

// Returns the measures of each question's bubbles.
pub fn measure(sheet: Registration) -> List<List<Measure>> {
  black = blackest(sheet)
  pictures = sheet.sites.map(question => question.map(site => picture_of(sheet, site, black)))
  (bare_ring, lettered) = learn_print(sheet.sites, pictures)

  List.filled_by(
    sheet.sites.size,
    question => List.filled_by(sheet.sites[question].size, choice => {
      site = sheet.sites[question][choice]
      print = lettered.get(site.label) else bare_ring
      subtract(pictures[question][choice], print, is_legible(sheet, site))
    }),
  )
}

// Returns the share of light that's absorbed by the corner marks, or by the darkest fill if that's
// more. On a form that was printed pale, an erasure would otherwise count as dark.
fn blackest(sheet: Registration) -> F64 {
  var black = sheet.contrast
  for question in sheet.sites {
    for site in question {
      if is_legible(sheet, site) {
        black = max(black, quantile(picture_of(sheet, site, 1.0), 0.25))
      }
    }
  }

  black
}

fn picture_of(sheet: Registration, site: Site, black: F64) -> Picture {
  paper = site.oval.paper_around(sheet.plane, paper_radius)
  samples.map(point => absorbed(sheet.plane.gray_at(site.oval.pixel_at(point)), paper) / black)
}

fn is_legible(sheet: Registration, site: Site) -> Bool {
  site.has_ring and not is_covered(sheet, site)
}

// Whether a blot or a wild fill covers the paper that the bubble is compared with, which would make
// a mark look lighter than it is.
fn is_covered(sheet: Registration, site: Site) -> Bool {
  near = site.oval.paper_around(sheet.plane, paper_radius)
  far = site.oval.paper_around(sheet.plane, 3.0)
  absorbed(near, far) >= 0.2 * sheet.contrast
}

// Returns the print of a ring with nothing in it, and those of the labels that could be learned.
// For any other label only the ring is subtracted, so its letter errs toward a review.
fn learn_print(sites: [List<Site>], pictures: [List<Picture>]) -> (Print, Map<u8, Print>) {
  var unfilled = List<Picture>(), by_label = Map<u8, List<Picture>>()
  for question, question_sites in sites {
    for choice, site in question_sites {
      picture = pictures[question][choice]
      if not (site.has_ring and shows_paper(picture)) { continue }
      unfilled.push(picture)
      if site.label != 0 { by_label.get_or_insert(site.label, []).push(picture) }
    }
  }

  var bare_ring = Print.learn(unfilled) else Print.exactly(List.filled(samples.size, 0.0))
  for at, point in samples {
    if point.length() < inner_radius { (bare_ring.usual[at], bare_ring.heavy[at]) = (0.0, 0.0) }
  }

  var lettered = Map<u8, Print>()
  for label, examples in by_label {
    if Print.learn(examples) is some(print) and are_alike(examples) { lettered[label] = print }
  }

  (bare_ring, lettered)
}

// Whether a quarter of the bubble is bare. Without this test, a student who filled C every time
// would teach us that a printed C is solid.
fn shows_paper(picture: Picture) -> Bool { quantile(picture, 0.25) < 0.06 }

fn Print.exactly(picture: Picture) -> Print { Print { usual: picture, heavy: picture } }

fn Print.learn(examples: [Picture]) -> Print? {
  if examples.size < least_examples { return none }

  // Only the lighter examples are asked how much it varies, since the others may have pencil in
  // them.
  usual = quantile_picture(examples, 0.5)
  light = quantile_picture(examples, 0.2)
  Print { usual, heavy: List.filled_by(samples.size, at => 2.0 * usual[at] - light[at]) }
}

// Print is the same each time, and handwriting isn't. So if a student ticked C every time, a stroke
// is left in many of the Cs after the part that three quarters of them share is taken out.
fn are_alike(examples: [Picture]) -> Bool {
  shared_part = Print.exactly(quantile_picture(examples, 0.25))
  strokes = examples.count(picture => subtract(picture, shared_part, true).peak >= stroke_peak)
  strokes * 2 < examples.size
}

fn quantile_picture(pictures: [Picture], share: F64) -> Picture {
  List.filled_by(samples.size, at => quantile(pictures.map(picture => picture[at]), share))
}

fn subtract(picture: Picture, print: Print, is_legible: Bool) -> Measure {
  // Pencil can only darken what the print has left light.
  room = print.usual.sum(darkness => 1.0 - darkness)
  excess =
    List.filled_by(samples.size, at => picture[at] - print.heavy[at]).sorted_by(dark => -dark)
  darkest = excess[..samples.size / 10]
  Measure {
    darkness: in_thousandths((picture.sum() - print.usual.sum()) / room),
    peak: in_thousandths(darkest.sum() / F64(darkest.size)),
    is_legible,
  }
}

// Noise can take a measure below bare paper, or above the sheet's black.
fn in_thousandths(darkness: F64) -> Darkness { (darkness * 1000.0).round().to_int_clamped(0, 1000) }
