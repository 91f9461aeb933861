// Finds the clear ticks and crosses, on a form that accepts them. It takes a closer look at the
// bubbles that would otherwise go for review, and leaves their measures as they are.

import ./circles
import ./marks { Look, Measure, Writer }
import ./oval { absorbed }
import ./ranks { quantile }
import ./registration { Registration, Site }
import ./strokes { Sketch, grid }

// A clear tick is darker than this even in a blurred scan, and an erased one is lighter.
const lightest_tick = 0.33

// A label's print is learned from this many bubbles, if it has them.
const most_examples = 12

// A bubble, and what was measured in it.
data Spot { site: Site, bubble: Measure }

// Returns what's seen in each question's bubbles.
pub fn find(sheet: Registration, measures: [List<Measure>], writer: Writer) -> List<List<Look>> {
  require measures.size == sheet.sites.size
  require every at, sites in sheet.sites { measures[at].size == sites.size }

  questions = List.filled_by(measures.size, at => {
    List.filled_by(measures[at].size, choice => {
      Spot { site: sheet.sites[at][choice], bubble: measures[at][choice] }
    })
  })

  spots = questions.flat_map(question => question)
  black = blackest(sheet, spots.filter(spot => writer.judge(spot.bubble) is :mark | :partial))
  var prints = Map<u8, Sketch>()
  for label, examples in spots
      .filter(spot => is_bare(spot.bubble))
      .group_by(spot => spot.site.label) {
    prints[label] = learn_print(sheet, examples, black)
  }

  questions.map(question => question.map(spot => {
    if not may_be_ticked(spot.bubble, writer) { return Look.other }
    print = prints.get(spot.site.label) else return Look.other
    look_at(sketch_of(sheet, spot.site, black), print)
  }))
}

fn may_be_ticked(bubble: Measure, writer: Writer) -> Bool {
  writer.judge(bubble) is :partial | :faint and not bubble.is_circled and not bubble.may_be_print
}

// Whether it's empty, whoever wrote on the sheet.
fn is_bare(bubble: Measure) -> Bool { Writer { typical: 0, darkest: 0 }.judge(bubble) == :empty }

// Returns the share of light that's absorbed by the corner marks, or by the darkest pencil if
// that's more. On a form that was printed pale, an erased tick would otherwise count as dark.
fn blackest(sheet: Registration, marked: [Spot]) -> F64 {
  darkest = marked.max_by(spot => spot.bubble.peak) else return sheet.contrast
  max(sheet.contrast, strokes.peak_of(sketch_of(sheet, darkest.site, 1.0)))
}

fn sketch_of(sheet: Registration, site: Site, black: F64) -> Sketch {
  // A bubble may be white on a tint.
  inside = circles.lighter_side(site)
  grid.map(point => {
    paper = if point.dot(point) <= 1.0 { inside } else { site.gray_around }
    absorbed(sheet.plane.gray_at(site.oval.pixel_at(point)), paper) / black
  })
}

// Returns how dark the print often is, in and around these bare bubbles.
fn learn_print(sheet: Registration, bare: [Spot], black: F64) -> Sketch {
  require not bare.is_empty()

  count = min(bare.size, most_examples)
  sketches = List.filled_by(count, at => sketch_of(sheet, bare[at * bare.size / count].site, black))
  List.filled_by(grid.size, at => quantile(sketches.map(sketch => sketch[at]), 0.5))
}

fn look_at(seen: Sketch, print: Sketch) -> Look {
  if strokes.darkness_of(seen, print) is some(darkness) and darkness >= lightest_tick {
    return :ticked
  }

  if strokes.is_clean(seen, print) { :clean } else { :other }
}
