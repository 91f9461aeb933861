// Finds the clear ticks and crosses, on a form that accepts them. It takes a closer look at the
// bubbles that would otherwise go for review, and leaves their measures as they are.

import ./circles
import ./marks { Look, Measure, Writer, lightest_mark, lightest_pencil }
import ./oval { absorbed }
import ./pencil
import ./ranks { quantile }
import ./registration { Registration, Site }
import ./strokes { Sketch, grid }
import ./tone { Tone }

// A clear tick's line is darker than this even in a blurred scan, and an erased one's is lighter.
const lightest_tick = 0.305

// In a very noisy scan, the grain can line up as a tick that's less than this many times as dark.
const grains_in_tick = 6.0

// The smallest clear tick adds more than this to its bubble's darkness.
const tick_weight = 45

// A label's print is learned from this many bubbles, if it has them.
const most_examples = 12

// A letter stays within this many radii of its bubble's center, and is at least this dark.
const letter_radius = 0.75
const lightest_letter = 0.1

// A bubble may be white on a tint that's this dark. Anything whiter may be correction fluid.
const darkest_tint = 0.15

// A bubble, and what was measured in it.
data Spot { site: Site, bubble: Measure }

// How the bubbles with one label look when they're bare.
data Print {
  sketch: Sketch,
  // How dark they then measure, if any may be bare.
  bare_darkness: F64?,
  // False if it was learned from ticked bubbles, and may have a little of their pencil.
  is_sure: Bool,
}

// Returns what's seen in each question's bubbles.
pub fn find(
  sheet: Registration,
  tone: Tone,
  measures: [List<Measure>],
  writer: Writer,
) -> List<List<Look>> {
  require measures.size == sheet.sites.size
  require every at, sites in sheet.sites { measures[at].size == sites.size }
  claim result.size == measures.size
  claim every at, bubbles in measures { result[at].size == bubbles.size }

  questions = List.filled_by(measures.size, at => {
    List.filled_by(measures[at].size, choice => {
      Spot { site: sheet.sites[at][choice], bubble: measures[at][choice] }
    })
  })

  spots = questions.flat_map(question => question).filter(spot => spot.bubble.is_legible)
  black = blackest(sheet, spots)
  var prints = Map<u8, Print>()
  for label, labeled in spots.group_by(spot => spot.site.label) {
    // In black and white, a thin letter comes and goes, and can pass for a tick.
    if tone == :black_and_white or not labeled.any(spot => is_in_doubt(spot, writer)) { continue }

    found = from_bare_bubbles(sheet, tone, labeled, black)
      else (if label == 0 { from_other_labels(sheet, spots, black) } else { none })
      else from_ticked_bubbles(sheet, tone, labeled, black)
    if found is some(print) { prints[label] = print }
  }

  questions.map(question => question.map(spot => {
    if not is_in_doubt(spot, writer) { return Look.other }
    print = prints.get(spot.site.label) else return Look.other
    grain = sheet.noise / spot.site.gray_around / black
    look_at(sketch_of(sheet, spot.site, black), spot, print, grain)
  }))
}

fn is_in_doubt(spot: Spot, writer: Writer) -> Bool {
  writer.judge(spot.bubble) is :partial | :faint and not spot.bubble.is_circled
}

// `grain` is how much noise makes the darkness vary.
fn look_at(seen: Sketch, spot: Spot, print: Print, grain: F64) -> Look {
  least_added = if print.is_sure { lightest_pencil } else { tick_weight }
  if print.bare_darkness is some(bare) and F64(spot.bubble.darkness - least_added) < bare {
    return if print.is_sure and strokes.is_clean(seen, print.sketch) { :clean } else { :other }
  }

  // An erased cross can seem dark enough where its lines meet, but not over a tenth of its bubble.
  if spot.bubble.peak < lightest_mark { return :other }

  tick = strokes.find(seen, print.sketch) else return :other
  if spot.site.label != 0 and tick.extent <= letter_radius and not print.has_letter() {
    return :other
  }

  // Print that was learned from ticked bubbles takes a little off each tick.
  share = if print.is_sure { 1.0 } else { 0.85 }
  if tick.darkness >= max(share * lightest_tick, grains_in_tick * grain) { :ticked } else { :other }
}

// Whether the letter is sure to be in the sketch. If it was painted out of the bubbles that were
// learned from, it would pass for a small tick in the others.
fn Print.has_letter(self) -> Bool {
  letter = List.filled_by(grid.size, at => if grid[at].length() < 0.55 { @sketch[at] } else { 0.0 })
  @is_sure and strokes.peak_of(letter) >= lightest_letter
}

// Returns the share of light that's absorbed by the corner marks, or by the darkest pencil if
// that's more. On a form that was printed pale, an erased tick would otherwise count as dark.
fn blackest(sheet: Registration, spots: [Spot]) -> F64 {
  darkest = spots.max_by(spot => spot.bubble.peak + spot.bubble.darkness) else return sheet.contrast
  max(sheet.contrast, strokes.peak_of(sketch_of(sheet, darkest.site, 1.0)))
}

fn sketch_of(sheet: Registration, site: Site, black: F64) -> Sketch {
  inside = min(circles.lighter_side(site), site.gray_around / (1.0 - darkest_tint))
  grid.map(point => {
    paper = if point.dot(point) <= 1.0 { inside } else { site.gray_around }
    absorbed(sheet.plane.gray_at(site.oval.pixel_at(point)), paper) / black
  })
}

// Learns a label's print from those of its bubbles that have no pencil, if it's plain which do.
fn from_bare_bubbles(sheet: Registration, tone: Tone, labeled: [Spot], black: F64) -> Print? {
  unlearned = labeled.filter(spot => spot.bubble.may_be_print)
  if unlearned.is_empty() { return print_of(sheet, labeled.filter(is_bare), black) }

  // The letter wasn't learned, perhaps because too many of its bubbles are ticked.
  bare = try lighter_by_a_tick(unlearned)
  if not pencil.show_their_letter(sheet, bare.map(spot => spot.site), tone, black) { return none }
  print_of(sheet, bare, black)
}

// Whether it's empty, whoever wrote on the sheet.
fn is_bare(spot: Spot) -> Bool {
  Writer { typical: 0, darkest: 0 }.judge(spot.bubble) == :empty
}

// Returns the lightest three bubbles and any that are like them, if most of the rest are darker by
// a tick.
fn lighter_by_a_tick(spots: [Spot]) -> List<Spot>? {
  sorted = spots.sorted_by(spot => F64(spot.bubble.darkness))
  third = (try sorted.get(2)).bubble.darkness
  count = sorted.count(spot => spot.bubble.darkness < third + lightest_pencil)
  (light, dark) = (sorted[..count], sorted[count..])
  gap = (try dark.get(dark.size / 2)).bubble.darkness - (try light.get(count / 2)).bubble.darkness
  if gap >= tick_weight { some(copy light) } else { none }
}

// A bubble with no label looks like any other, apart from the letter.
fn from_other_labels(sheet: Registration, spots: [Spot], black: F64) -> Print? {
  var print = try print_of(sheet, spots.filter(is_bare), black)
  for at, point in grid {
    if point.length() < letter_radius { print.sketch[at] = 0.0 }
  }

  print
}

// Even if every bubble is ticked, the print is nearly all that they share.
fn from_ticked_bubbles(sheet: Registration, tone: Tone, labeled: [Spot], black: F64) -> Print? {
  unfilled = labeled.filter(spot => spot.bubble.may_be_print or not spot.bubble.is_filled())
  if not pencil.are_handwritten(sheet, unfilled.map(spot => spot.site), tone, black) { return none }

  // If some are much lighter and alike, they may be bare, though their letter couldn't be learned.
  lighter = lighter_by_a_tick(unfilled) else []
  are_ticks = pencil.are_handwritten(sheet, lighter.map(spot => spot.site), tone, black)
  Print {
    sketch: try shared_by(sheet, unfilled, black, 0.1),
    bare_darkness: if are_ticks { none } else { usual_darkness(lighter) },
    is_sure: false,
  }
}

fn print_of(sheet: Registration, bare: [Spot], black: F64) -> Print? {
  Print {
    sketch: try shared_by(sheet, bare, black, 0.5),
    bare_darkness: usual_darkness(bare),
    is_sure: true,
  }
}

fn usual_darkness(spots: [Spot]) -> F64? {
  if spots.is_empty() { return none }

  quantile(spots.map(spot => F64(spot.bubble.darkness)), 0.5)
}

// Returns the darkness at each point that all but this share of the bubbles have.
fn shared_by(sheet: Registration, spots: [Spot], black: F64, share: F64) -> Sketch? {
  if spots.is_empty() { return none }

  count = min(spots.size, most_examples)
  sketches =
    List.filled_by(count, at => sketch_of(sheet, spots[at * spots.size / count].site, black))
  List.filled_by(grid.size, at => max(0.0, quantile(sketches.map(sketch => sketch[at]), share)))
}
