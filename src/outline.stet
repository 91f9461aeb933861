// Measures a solid mark that should be a square. Lengths are in halves of its side.
//
// A pencil line may cross the mark, or a printer leave a streak in it, so it isn't traced as one
// blob. Each side is looked for by itself.

import ./geometry { Point, origin, sides }
import ./image { Plane }
import ./oval { Oval }
import ./ranks { quantile }

// A side is looked for in steps of this length, and has `depth` steps of ink and then of paper.
const step = 1.0 / 32.0
const depth = 12
const last_step = 72

// These lie in a square's corner, outside any circle that fits it. A thin line darkens just one.
const corner = [Point { x: 0.87, y: 0.68 }, Point { x: 0.8, y: 0.8 }, Point { x: 0.68, y: 0.87 }]

// Returns the box whose sides best fit what's dark at about this place.
pub fn fit(plane: Plane, expected: Oval) -> Oval {
  // The first round may start near an edge, and cross the mark where it isn't widest.
  refit(plane, refit(plane, expected))
}

fn refit(plane: Plane, box: Oval) -> Oval {
  [right, bottom, left, top] = sides.map(side => distance_to_edge(plane, box, side)) else never
  Oval {
    center: box.pixel_at(Point { x: right - left, y: bottom - top }.scaled(0.5)),
    across: box.across.scaled((right + left) / 2.0),
    down: box.down.scaled((bottom + top) / 2.0),
  }
}

fn distance_to_edge(plane: Plane, box: Oval, side: Point) -> F64 {
  grays = List.filled_by(
    last_step + 2 * depth,
    at => gray_toward(plane, box, side, (F64(at - depth) + 0.5) * step),
  )
  rises = List.filled_by(
    last_step + 1,
    at => grays[at + depth..][..depth].sum() - grays[at..][..depth].sum(),
  )
  F64(rises.find_max_by(rise => rise) else never) * step
}

// Returns the gray at a distance from the center, outvoting a line that crosses there.
fn gray_toward(plane: Plane, box: Oval, side: Point, distance: F64) -> F64 {
  points = [-0.3, 0.0, 0.3].map(along => side.times(Point { x: distance, y: along }))
  quantile(points.map(point => plane.gray_at(box.pixel_at(point))), 0.5)
}

// Whether the box has ink right into its corners, no hole, and paper beyond each side.
pub fn is_solid(plane: Plane, box: Oval) -> Bool {
  (ink, paper) = (gray_near(plane, box, origin, 0.6), box.paper_around(plane, 1.8))
  cutoff = (ink + paper) / 2.0

  // The paper on one side may be in the shadow of a fold.
  dimmest_paper = ink + (paper - ink) / 4.0
  inner = [-0.6, -0.3, 0.0, 0.3, 0.6]
  inner.all(x => inner.all(y => gray_near(plane, box, Point { x, y }, 0.2) < cutoff))
    and sides.all(side => {
      corner.count(point => plane.gray_at(box.pixel_at(side.times(point))) < cutoff) >= 2
        and [1.2, 1.5].any(distance => gray_toward(plane, box, side, distance) > dimmest_paper)
    })
}

fn gray_near(plane: Plane, box: Oval, point: Point, radius: F64) -> F64 {
  quantile(box.moved(point).grays_around(plane, radius), 0.5)
}
