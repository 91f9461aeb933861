// Tells whether a bubble has a pencil line around it, by looking along rays from its center.
// Lengths are in the ring's radii.
//
// A ring is such a line too. What the form prints there is learned from the bubbles that have least
// around them, since a student may circle most of them.

import ./geometry { Point }
import ./oval { absorbed, compass }
import ./ranks { quantile }
import ./registration { Registration, Site }
import ./tone { Tone }

// A ray has this many points in a radius. It starts `margin` points inside the ring, and ends that
// far beyond the widest circle.
const steps = 8.0
const margin = 3
const widest_circle = 1.5

// Print is what all but this share of the bubbles have.
const bare_share = 0.1

// A line is at least this dark, on average over three points of a ray.
const lightest_line = 0.08

// A circle may miss this many rays, at its ends or where it crosses print. The neighbors' rings
// leave more gaps than that.
const gaps = 2

// The darkness at each point of a ray.
type Profile = List<F64> where it.size > 2 * margin

// `print` is what the form has at each of the points.
type Ray { points: List<Point>, print: Profile } where points.size == print.size

// `black` is the share of the light that's absorbed by a darkness of 1.
pub type Finder { rays: List<Ray>, black: F64 } where not rays.is_empty()

pub fn Finder.learn(sheet: Registration, tone: Tone, black: F64) -> Finder {
  sites = sheet.all_sites().filter(site => site.has_ring)
  var rays = List<Ray>(), inks = List.filled(sites.size, 0.0)
  for direction in compass {
    points = points_toward(sheet, direction)

    // For each point, its darkness at every site.
    seen = points.map(point => sites.map(site => darkness_at(sheet, site, black, point)))
    for at in 0..inks.size { inks[at] += ring_ink(seen.map(all => all[at])) }
    rays.push(Ray { points, print: seen.map(all => max(0.0, shared_part(all))) })
  }

  // A line falls differently on the pixels each time, so what they all share is thinner than any.
  ink = (1.0 + tone.ink_variation) * shared_part(inks)
  shared_ink = rays.sum(ray => ring_ink(ray.print))
  factor = if shared_ink > 0.0 { ink / shared_ink } else { 1.0 }
  for edit ray in rays { ray.print = ray.print.map(darkness => darkness * factor) }
  Finder { rays, black }
}

// Returns how much print the bubbles share, given how much each has.
fn shared_part(amounts: [F64]) -> F64 {
  if amounts.is_empty() { 0.0 } else { quantile(amounts, bare_share) }
}

// A circle may be round even if its ring is flat, so a ray goes just as far on the short side.
fn points_toward(sheet: Registration, direction: Point) -> List<Point> {
  claim result.size > 2 * margin

  (width, height) = (sheet.grid.ring_width, sheet.grid.ring_height)
  reach = widest_circle * max(width, height) / (direction.x * width).hypot(direction.y * height)
  outside =
    ((reach - 1.0) * steps).round().to_int_clamped(0, max(sheet.plane.width, sheet.plane.height))
  List.filled_by(outside + 2 * margin + 1, at => direction.scaled(1.0 + F64(at - margin) / steps))
}

// Adds up the points that the ring's line and its blur can reach.
fn ring_ink(profile: Profile) -> F64 { profile[1..2 * margin].sum() }

fn darkness_at(sheet: Registration, site: Site, black: F64, point: Point) -> F64 {
  absorbed(sheet.plane.gray_at(site.oval.pixel_at(point)), lighter_side(site)) / black
}

// The gray of a bubble's paper, even if a circle lies on the paper just outside its ring.
pub fn lighter_side(site: Site) -> F64 { max(site.gray_inside, site.gray_around) }

pub fn Finder.is_circled(self, sheet: Registration, site: Site) -> Bool {
  var profiles = List<Profile>(), bare_rays = 0
  for ray in @rays {
    profile = @pencil_along(sheet, site, ray)
    if darkest_line(profile, 0.0) < lightest_line { bare_rays += 1 }

    // Most bubbles are ruled out early.
    if bare_rays > @rays.size / 4 + gaps { return false }
    profiles.push(profile)
  }

  // A tint or a smudge goes on outward, and a line doesn't.
  lightest = profiles.map(profile => profile[margin + 2..].min() else never)
  outside = max(0.0, quantile(lightest, 0.5))
  noise = sheet.noise / lighter_side(site) / @black
  runs_around(profiles.map(profile => darkest_line(profile, outside) >= lightest_line + noise))
}

fn Finder.pencil_along(self, sheet: Registration, site: Site, ray: Ray) -> Profile {
  List.filled_by(ray.points.size, at => {
    (point, print) = (ray.points[at], ray.print[at])
    seen = darkness_at(sheet, site, @black, point)

    // Most points are too light to matter, and looking for a rule at each would be slow.
    if seen - print < lightest_line / 2.0 { return seen - print }
    seen - max(print, @rule_at(sheet, site, point))
  })
}

// Returns the darkness of a straight line through the point, if one runs level or upright past the
// whole bubble. A table that covers just part of the form has those, and isn't learned.
fn Finder.rule_at(self, sheet: Registration, site: Site, point: Point) -> F64 {
  var level = 1.0, upright = 1.0
  for along in [-1.2, -0.6, 0.0, 0.6, 1.2] {
    level = min(level, darkness_at(sheet, site, @black, Point { x: along, y: point.y }))
    upright = min(upright, darkness_at(sheet, site, @black, Point { x: point.x, y: along }))
  }

  max(level, upright)
}

// Returns by how much the darkest line across a ray stands out from the paper on both its sides.
fn darkest_line(profile: Profile, outside: F64) -> F64 {
  var darkest = 0.0, inside = profile[0]
  for at in margin..profile.size - 2 {
    inside = min(inside, profile[at - 2])
    darkest = max(darkest, profile[at - 1..at + 2].sum() / 3.0 - max(inside, outside))
  }

  darkest
}

// Whether a line crosses three quarters of the rays in a row.
fn runs_around(is_crossed: [Bool]) -> Bool {
  count = is_crossed.size
  for start in 0..count {
    run = List.filled_by(count * 3 / 4, at => is_crossed[(start + at) % count])
    if run.count(crossed => not crossed) <= gaps { return true }
  }

  false
}
