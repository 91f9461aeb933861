// Looks at the paper around a bubble. Pencil is measured against that, which is only right if it's
// the same as the paper under the pencil.

import ./marks { Darkness, lightest_mark }
import ./oval { absorbed }
import ./registration { Registration, Site }

// Returns the gray that a bubble would have inside if it were bare. Many forms have white bubbles
// on a tint. A fill hides that, so it's learned from all the bubbles of the question.
pub fn paper_under(sheet: Registration, site: Site, question: [Site]) -> F64 {
  var paper = site.gray_around
  for other in question {
    // The tint may stop short of this bubble, or the light be dimmer here, so it's made no lighter
    // than the other one is, in gray or in proportion.
    if is_on_tint(sheet, other) {
      paper = max(paper, other.gray_inside * min(1.0, site.gray_around / other.gray_around))
    }
  }

  paper
}

fn is_on_tint(sheet: Registration, site: Site) -> Bool {
  absorbed(site.gray_around, site.gray_inside) >= 0.02 * sheet.contrast
    and site.gray_inside - site.gray_around >= 1.5 * sheet.noise
}

// Whether a blot or a wild fill covers the paper that the bubble is compared with, which would make
// a mark look lighter than it is.
pub fn is_covered(sheet: Registration, site: Site) -> Bool {
  absorbed(site.gray_around, site.oval.paper_around(sheet.plane, 3.0)) >= 0.2 * sheet.contrast
}

// Whether a bubble that measured too light for a mark would plainly be one against the paper
// farther out. A fill that just spills over its ring does that, without covering the paper.
pub fn dims_a_mark(sheet: Registration, site: Site, paper: F64, darkness: Darkness) -> Bool {
  // On a tight form, the neighbors' fills may have spilled over the nearer circle.
  darkness < lightest_mark and [3.0, 6.0].any(radius => {
    veil = absorbed(paper, site.oval.paper_around(sheet.plane, radius)) / sheet.contrast
    F64(darkness) / 1000.0 + veil >= 0.25
  })
}
