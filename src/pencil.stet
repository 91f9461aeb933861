// Measures the pencil in each bubble. What's printed there is learned from the sheet's own unfilled
// bubbles, so it has this scan's blur and this printer's ink, and is then subtracted.
//
// A student may mark the same letter every time, so what its bubbles share isn't always print. It's
// believed only if it looks like print: thin lines that are the same in each bubble.

import ./circles
import ./geometry { Point }
import ./marks { Darkness, Measure }
import ./oval { absorbed }
import ./ranks { quantile }
import ./registration { Registration, Site }
import ./surround
import ./tone { Tone }

// The points at which a bubble is sampled, in radii. They stop just short of the ring's line, but
// its blur reaches the outer ones.
const samples = points_within(0.85, steps)
const steps = 7

// The ring's blur doesn't reach this far in.
const inner_radius = 0.6

// The whole of a bubble, with points so close that some fall in the gaps of a bold letter.
const close_samples = points_within(1.0, 2 * steps)

// No printed letter has a solid patch this large and this dark.
const patch_radius = 0.43
const patch_darkness = 0.15

// The close samples that are in a patch, for each place that it could be.
const patches: List<List<CloseIndex>> = close_samples
  .filter(center => center.length() + patch_radius <= 1.0)
  .map(center => indexes_near(close_samples, center, patch_radius).map(at => CloseIndex(at)))

type CloseIndex = Int where 0 <= it < close_samples.size

// It takes this many bubbles to tell what's printed in them from what's written in one.
const least_examples = 3

// A peak this dark is more than the same print ever varies by.
const stroke_peak = 180

// For each sample, itself and those that surround it.
const neighbors: List<List<Int>> =
  samples.map(point => indexes_near(samples, point, 1.5 / F64(steps)))

// The darkness at each of the sample points, where 1 is the sheet's black.
type Picture = List<F64> where it.size == samples.size

// The same at the close samples.
type CloseUp = List<F64> where it.size == close_samples.size

// How an unfilled bubble looks.
type Print {
  usual: Picture,
  // As dark as it often gets. The edge of a letter varies with how it falls on the pixels.
  heavy: Picture,
}

// What all of a sheet's bubbles are measured against.
type Background {
  // The share of the light that's absorbed by the sheet's black.
  black: F64,
  bare_ring: Print,
  // The labels that could be learned. For any other only the ring is subtracted, so its letter errs
  // toward a review.
  lettered: Map<u8, Print>,
  around: circles.Finder,
}

// A bubble that may show what's printed in it, at the samples and at the close samples.
type Example { picture: Picture, close_up: CloseUp }

// The points are on a grid that has `per_radius` steps from a bubble's center to its ring.
fn points_within(radius: F64, per_radius: Size) -> List<Point> {
  var points = List<Point>()
  for y in -per_radius..=per_radius {
    for x in -per_radius..=per_radius {
      point = Point { x: F64(x) / F64(per_radius), y: F64(y) / F64(per_radius) }
      if point.length() <= radius { points.push(point) }
    }
  }

  points
}

fn indexes_near(points: [Point], center: Point, reach: F64) -> List<Int> {
  List.filled_by(points.size, at => at).filter(at => points[at].distance(center) <= reach)
}

// Returns the measures of each question's bubbles.
pub fn measure(sheet: Registration, tone: Tone) -> List<List<Measure>> {
  require sheet.has_sites()
  spec whites = surround.white_bubbles(sheet)
  spec learned = Background.learn(sheet, whites, tone)

  // Each measure is taken at that bubble's own place.
  claim result.size == sheet.sites.size
  claim every question, sites in sheet.sites {
    result[question].size == sites.size and every choice, site in sites {
      result[question][choice] == measure_site(sheet, site, whites[question], learned)
    }
  }

  claim every question, sites in sheet.sites {
    every choice, site in sites {
      if not site.has_ring { not result[question][choice].is_legible }
    }
  }

  all_whites = surround.white_bubbles(sheet)
  background = Background.learn(sheet, all_whites, tone)
  List.filled_by(
    sheet.sites.size,
    at => sheet.sites[at].map(site => measure_site(sheet, site, all_whites[at], background)),
  )
}

fn measure_site(
  sheet: Registration,
  found: Site,
  whites: [Site],
  background: Background,
) -> Measure {
  claim if not found.has_ring { not result.is_legible }

  // A circle may lie on the paper that the bubble is compared with.
  is_circled = background.around.is_circled(sheet, found)
  site = if is_circled { Site { ..found, gray_around: circles.lighter_side(found) } } else { found }

  picture = picture_of(sheet, site, whites, background.black)
  print = background.lettered.get(site.label) else background.bare_ring
  Measure { darkness, peak, .. } = subtract(picture, print)
  median = quantile(picture, 0.5) * background.black
  Measure {
    darkness,
    peak,
    is_legible: is_legible(sheet, site)
      and not surround.dims_a_mark(sheet, site, whites, darkness)
      and not surround.may_be_paper(sheet, site, whites, darkness, median)
      and not surround.is_crossed(sheet, site, background.black, darkness),
    may_be_print: site.label != 0
      and not background.lettered.has(site.label)
      and shows_paper(picture),
    is_circled,
    is_hidden: not site.has_ring,
  }
}

// Returns the share of light that's absorbed by the corner marks, or by the darkest fill if that's
// more. On a form that was printed pale, an erasure would otherwise count as dark.
fn blackest(sheet: Registration, all_whites: [List<Site>]) -> F64 {
  require all_whites.size == sheet.sites.size

  var black = sheet.contrast
  for at, question in sheet.sites {
    whites = all_whites[at]
    for site in question {
      if is_legible(sheet, site) {
        black = max(black, quantile(picture_of(sheet, site, whites, 1.0), 0.25))
      }
    }
  }

  black
}

fn picture_of(sheet: Registration, site: Site, whites: [Site], black: F64) -> Picture {
  darkness_at(sheet, site, whites, black, samples)
}

fn darkness_at(
  sheet: Registration,
  site: Site,
  whites: [Site],
  black: F64,
  points: [Point],
) -> List<F64> {
  claim result.size == points.size

  paper = surround.paper_under(sheet, site, whites)
  points.map(point => absorbed(sheet.plane.gray_at(site.oval.pixel_at(point)), paper) / black)
}

fn is_legible(sheet: Registration, site: Site) -> Bool {
  site.has_ring and not surround.is_covered(sheet, site)
}

fn Background.learn(sheet: Registration, all_whites: [List<Site>], tone: Tone) -> Background {
  require sheet.has_sites(), all_whites.size == sheet.sites.size

  black = blackest(sheet, all_whites)
  around = circles.Finder.learn(sheet, tone, black)
  var unfilled = List<Picture>(), by_label = Map<u8, List<Example>>()
  for at, question in sheet.sites {
    whites = all_whites[at]
    for site in question {
      picture = picture_of(sheet, site, whites, black)
      if not (site.has_ring and shows_paper(picture)) { continue }
      unfilled.push(picture)
      if site.label == 0 { continue }
      close_up = darkness_at(sheet, site, whites, black, close_samples)
      by_label.get_or_insert(site.label, []).push(Example { picture, close_up })
    }
  }

  var bare_ring = Print.learn(unfilled, tone) else Print.exactly(List.filled(samples.size, 0.0))
  for at, point in samples {
    if point.length() < inner_radius { (bare_ring.usual[at], bare_ring.heavy[at]) = (0.0, 0.0) }
  }

  var lettered = Map<u8, Print>()
  for label, examples in by_label {
    if learn_letter(examples, tone) is some(print) { lettered[label] = print }
  }

  Background { black, bare_ring, lettered, around }
}

// Returns none if the examples don't settle what's printed in them.
fn learn_letter(examples: [Example], tone: Tone) -> Print? {
  if examples.size < least_examples { return none }

  unmarked = without_strokes(examples, tone)
  if unmarked.size * 2 <= examples.size or has_solid_patch(unmarked) { return none }

  // Where several strokes show, a bold letter may be hiding most of some others.
  has_few_strokes = examples.size - unmarked.size <= max(1, examples.size / 10)
  allowance = tone.print_variation * if has_few_strokes { 1.0 } else { 0.75 }
  if not are_alike(pictures_of(unmarked), tone, allowance) { return none }

  // A rare stroke is outvoted, but more would darken the print until it hid the lighter ones.
  Print.learn(pictures_of(if has_few_strokes { examples } else { unmarked }), tone)
}

// Whether these bubbles settle what's printed in them, and have nothing else.
pub fn show_their_letter(sheet: Registration, sites: [Site], tone: Tone, black: F64) -> Bool {
  examples = sites.map(site => Example {
    picture: picture_of(sheet, site, [], black),
    close_up: darkness_at(sheet, site, [], black, close_samples),
  })

  learn_letter(examples, tone) is not none
}

// Whether most of these bubbles differ far more than any print does.
pub fn are_handwritten(sheet: Registration, sites: [Site], tone: Tone, black: F64) -> Bool {
  pictures = sites.map(site => picture_of(sheet, site, [], black))
  pictures.size >= least_examples and not are_alike(pictures, tone, 2.0 * tone.print_variation)
}

fn pictures_of(examples: [Example]) -> List<Picture> { examples.map(example => example.picture) }

// Leaves out the examples that have a stroke beyond the part that three quarters of them share. A
// printed line may be half as dark again as that, if it falls squarely on the pixels.
fn without_strokes(examples: [Example], tone: Tone) -> List<Example> {
  require not examples.is_empty()

  shared_part = quantile_picture(pictures_of(examples), 0.25)
  allowed = Print.exactly(spread(shared_part.map(darkness => max(darkness, 1.5 * darkness)), tone))
  examples.filter(example => subtract(example.picture, allowed).peak < stroke_peak)
}

// Print is the same each time, and handwriting isn't. Light ticks that overlap hide one another's
// strokes, but the places that they cross still vary more than ink and noise do.
fn are_alike(pictures: [Picture], tone: Tone, allowance: F64) -> Bool {
  // The darkest quarter are left out, so that a stray tick doesn't put its whole letter in doubt.
  count = pictures.size - pictures.size / 4
  sharp = pictures.sorted_by(picture => picture.sum())[..count].map(without_smudge)

  // How a line happens to fall on the pixels hardly shows after a blur, and under 60% of the noise
  // does. The steadiest points show how much noise there is.
  soft = sharp.map(blurred)
  noise = 0.6 * quantile(variation(sharp), 0.25)
  (usual, varied) = (mean_picture(soft), variation(soft))
  beyond_ink = List.filled_by(samples.size, at => varied[at] - tone.ink_variation * usual[at])
  darkest_tenth(beyond_ink) < max(allowance, noise)
}

// Takes off the even gray that an eraser leaves.
fn without_smudge(picture: Picture) -> Picture {
  smudge = quantile(picture, 0.25)
  picture.map(darkness => darkness - smudge)
}

fn blurred(picture: Picture) -> Picture {
  List.filled_by(samples.size, at => neighbors[at].sum(near => {
    offset = samples[near].minus(samples[at]).scaled(F64(steps))
    picture[near] * (2.0 - offset.x.abs()) * (2.0 - offset.y.abs()) / 16.0
  }))
}

// Widens the lines of some print by as much as this scan may have.
fn spread(print: Picture, tone: Tone) -> Picture {
  around = blurred(print)
  List.filled_by(samples.size, at => print[at] + tone.spread * around[at])
}

// Returns how far the pictures are from their mean at each sample, on average.
fn variation(pictures: [Picture]) -> Picture {
  mean = mean_picture(pictures)
  List.filled_by(samples.size, at => {
    pictures.sum(picture => (picture[at] - mean[at]).abs()) / F64(pictures.size)
  })
}

// A letter is thin lines with paper between them, and a dot or a small fill isn't.
fn has_solid_patch(examples: [Example]) -> Bool {
  usual = List.filled_by(
    close_samples.size,
    at => examples.sum(example => example.close_up[at]) / F64(examples.size),
  )
  patches.any(patch => patch.all(at => usual[at] >= patch_darkness))
}

// Whether a quarter of the bubble is bare. Without this test, a student who filled C every time
// would teach us that a printed C is solid.
fn shows_paper(picture: Picture) -> Bool { quantile(picture, 0.25) < 0.06 }

fn Print.exactly(picture: Picture) -> Print { Print { usual: picture, heavy: picture } }

fn Print.learn(examples: [Picture], tone: Tone) -> Print? {
  if examples.size < least_examples { return none }

  // Only the lighter examples are asked how much it varies, since the others may have pencil in
  // them.
  usual = quantile_picture(examples, 0.5)
  light = quantile_picture(examples, 0.2)
  Print {
    usual,
    heavy: spread(List.filled_by(samples.size, at => 2.0 * usual[at] - light[at]), tone),
  }
}

fn quantile_picture(pictures: [Picture], share: F64) -> Picture {
  require not pictures.is_empty()

  List.filled_by(samples.size, at => quantile(pictures.map(picture => picture[at]), share))
}

fn mean_picture(pictures: [Picture]) -> Picture {
  List.filled_by(samples.size, at => pictures.sum(picture => picture[at]) / F64(pictures.size))
}

fn subtract(picture: Picture, print: Print) -> Measure {
  // Pencil can only darken what the print has left light.
  room = print.usual.sum(darkness => 1.0 - darkness)
  excess = List.filled_by(samples.size, at => picture[at] - print.heavy[at])
  Measure {
    darkness: in_thousandths((picture.sum() - print.usual.sum()) / room),
    peak: in_thousandths(darkest_tenth(excess)),
  }
}

// Returns the average over the darkest tenth of a picture.
fn darkest_tenth(picture: Picture) -> F64 {
  darkest = picture.sorted_by(dark => -dark)[..picture.size / 10]
  darkest.sum() / F64(darkest.size)
}

// Noise can take a measure below bare paper, or above the sheet's black.
fn in_thousandths(darkness: F64) -> Darkness { (darkness * 1000.0).round().to_int_clamped(0, 1000) }
