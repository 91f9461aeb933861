// Looks at the paper around a bubble. Pencil is measured against that, which is only right if it's
// the same as the paper under the pencil.

import math { tau }
import sorted
import ./geometry { Point }
import ./marks { Darkness, lightest_mark }
import ./oval { absorbed }
import ./ranks { quantile }
import ./registration { Registration, Site }

// How many other questions are asked what a bare bubble looks like.
const nearby_questions = 8

// Points on a straight line through a bubble, in radii, on both sides of its ring. A shadow keeps
// `share` of the bubble's darkness all along it.
data Line { points: List<Point>, share: F64 }

// A line that misses the center crosses bare paper even between two fills that touch. But it can
// miss a narrow shadow too, whose middle is darker than the bubble is on average.
const lines: List<Line> = at_every_angle(0.6, 0.45) + at_every_angle(0.0, 1.1)

fn at_every_angle(y: F64, share: F64) -> List<Line> {
  level = [1.1, 1.4, 1.7, 2.0, 2.5].flat_map(x => [Point { x, y }, Point { x: -x, y }])
  List.filled_by(48, step => {
    angle = tau * F64(step) / 48.0
    Line {
      points: level.map(point => point.times(Point { x: angle.cos(), y: angle.sin() })),
      share,
    }
  })
}

// Returns each question's bubbles that are lighter inside than around. Many forms have white
// bubbles on a tint. Correction fluid looks the same, so they're taken to be no lighter than a
// bubble is in half of the nearest questions.
pub fn white_bubbles(sheet: Registration) -> List<List<Site>> {
  claim result.size == sheet.sites.size

  showing = sheet.sites.map(question => question.filter(site => site.has_ring))
  lightest = showing.map(question => copy question.max_by(site => site.gray_inside))
  List.filled_by(sheet.sites.size, at => {
    whites = showing[at].filter(site => is_on_tint(sheet, site))
    if whites.is_empty() { return whites }

    limit = lightest_nearby(lightest, at) else return whites
    whites.map(site => Site { ..site, gray_inside: min(site.gray_inside, limit) })
  })
}

// Returns how light a bubble is in half of the questions that are nearest to this one, if there are
// any. `lightest` has the lightest bubble of each question.
fn lightest_nearby(lightest: [Site?], question: Int) -> F64? {
  require 0 <= question < lightest.size

  site = try lightest[question]
  var others = lightest.filter_map(found => {
    other = try found
    distance = other.oval.center.distance(site.oval.center)

    // The light may be dimmer there.
    gray = other.gray_inside * max(1.0, site.gray_around / other.gray_around)
    if distance > 0.0 { some((distance, gray)) } else { none }
  })

  if others.is_empty() { return none }
  count = min(others.size, nearby_questions)
  sorted.select_nth(edit others, count - 1, (a, b) => a.0 < b.0)
  quantile(others[..count].map(((_, gray)) => gray), 0.67)
}

// Returns the gray that a bubble would have inside if it were bare. A fill hides that, so it's
// learned from the white bubbles of its question.
pub fn paper_under(sheet: Registration, site: Site, whites: [Site]) -> F64 {
  var paper = if is_on_tint(sheet, site) { site.gray_inside } else { site.gray_around }
  for white in whites {
    // The tint may stop short of this bubble, or the light be dimmer here, so it's made no lighter
    // than the other one is, in gray or in proportion.
    paper = max(paper, white.gray_inside * min(1.0, site.gray_around / white.gray_around))
  }

  paper
}

fn is_on_tint(sheet: Registration, site: Site) -> Bool {
  absorbed(site.gray_around, site.gray_inside) >= 0.02 * sheet.contrast
    and site.gray_inside - site.gray_around >= 1.5 * sheet.noise
}

// Whether a blot or a wild fill covers the paper that the bubble is compared with, which would make
// a mark look lighter than it is.
pub fn is_covered(sheet: Registration, site: Site) -> Bool {
  absorbed(site.gray_around, site.oval.paper_around(sheet.plane, 3.0)) >= 0.2 * sheet.contrast
}

// Whether a bubble that measured too light for a mark would plainly be one against the paper
// farther out. A fill that just spills over its ring does that, without covering the paper.
pub fn dims_a_mark(sheet: Registration, site: Site, whites: [Site], darkness: Darkness) -> Bool {
  paper = paper_under(sheet, site, whites)

  // On a tight form, the neighbors' fills may have spilled over the nearer circle.
  darkness < lightest_mark and [3.0, 6.0].any(radius => {
    veil = absorbed(paper, site.oval.paper_around(sheet.plane, radius)) / sheet.contrast
    F64(darkness) / 1000.0 + veil >= 0.25
  })
}

// Whether what measured dark enough for a mark may just be colored paper, since the white that it
// was compared with may be correction fluid. Half of the bubble absorbs `median` of that white.
pub fn may_be_paper(
  sheet: Registration,
  site: Site,
  whites: [Site],
  darkness: Darkness,
  median: F64,
) -> Bool {
  if darkness < lightest_mark { return false }

  inside = median / sheet.contrast
  beside = absorbed(site.gray_around, paper_under(sheet, site, whites)) / sheet.contrast
  is_like_beside = min(inside, beside) >= 0.06 and inside - beside < 0.06

  // The fluid may be around the bubble instead. A form's own tint doesn't make so great a step.
  far = absorbed(site.oval.paper_around(sheet.plane, 6.0), site.gray_around) / sheet.contrast
  is_like_beside or (far >= 0.17 and inside - far < 0.2)
}

// Whether what measured dark enough for a mark runs on past the ring both ways, as the shadow of a
// fold does. `black` is the share of light that a darkness of 1,000 absorbs.
pub fn is_crossed(sheet: Registration, site: Site, black: F64, darkness: Darkness) -> Bool {
  inside = black * F64(darkness) / 1000.0
  darkness >= lightest_mark and lines.any(line => line.points.all(point => {
    absorbed(sheet.plane.gray_at(site.oval.pixel_at(point)), site.gray_around)
      >= line.share * inside
  }))
}
