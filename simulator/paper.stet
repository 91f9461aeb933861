// A sheet of paper to print a form on, and to mark with a pencil. Lengths are in millimeters, and
// a darkness is from 0 to 1.

import math { tau }
import random { Rng }
import ./form { Form }
import /src/geometry { Point }

pub type Paper {
  pub readonly form: Form,
  pub readonly dots_per_mm: F64,
  columns: Int,
  // The share of the light that each dot reflects.
  dots: List<F64>,
  rng: Rng,
  // How far along each edge each corner is torn off, clockwise from the top left.
  tears: [F64; 4] = [0.0; 4],
}

// How someone draws ticks and crosses. Each of their corners may be `wander` from its place.
pub data Pen {
  line: F64 = 0.5,
  darkness: F64 = 0.65,
  size: F64 = 1.0,
  degrees: F64 = 0.0,
  wander: F64 = 0.3,
}

// Returns the form with nothing marked. `ink` is the darkness of its rings and letters, and
// `letter_line` is the width of a letter's lines.
pub fn Paper.print(
  take form: Form,
  dots_per_mm: F64 = 4.0,
  ink: F64 = 0.6,
  seed: Int = 1,
  letter_line: F64 = 0.25,
) -> Paper {
  columns = (form.width * dots_per_mm).to_int_clamped()
  dots = List.filled(columns * (form.height * dots_per_mm).to_int_clamped(), 1.0)
  var paper = Paper { form, dots_per_mm, columns, dots, rng: random.new(seed) }
  for center in form.corners() { paper.square(center) }
  for center in form.orientation_marks { paper.square(center) }
  for row in form.rows {
    for bubble in row {
      paper.ring(bubble.center, ink)
      letter = glyph(bubble.label).map(((x, y)) => Point { x, y }.plus(bubble.center))
      paper.line(letter, letter_line, ink)
    }
  }

  paper
}

// Returns a letter as one line through these points.
fn glyph(label: u8) -> List<(F64, F64)> {
  match label {
    'A' => [(-0.8, 1.0), (0.0, -1.0), (0.8, 1.0), (0.5, 0.3), (-0.5, 0.3)]
    'B' => [(-0.6, 0.0), (0.7, -0.5), (-0.6, -1.0), (-0.6, 1.0), (0.8, 0.6), (-0.6, 0.0)]
    'C' => [(0.7, -0.8), (-0.2, -1.0), (-0.8, 0.0), (-0.2, 1.0), (0.7, 0.8)]
    'D' => [(-0.6, -1.0), (0.4, -0.8), (0.8, 0.0), (0.4, 0.8), (-0.6, 1.0), (-0.6, -1.0)]
    'E' => [
      (0.7, -1.0),
      (-0.6, -1.0),
      (-0.6, 0.0),
      (0.5, 0.0),
      (-0.6, 0.0),
      (-0.6, 1.0),
      (0.7, 1.0),
    ]
    else => []
  }
}

// Darkens a shape that's within `reach` of `center`. `depth` says how far inside the shape a point
// is, given its offset from the center. `grain` is how much the darkness varies from dot to dot.
fn Paper.paint(
  edit self,
  center: Point,
  reach: F64,
  darkness: F64,
  grain: F64,
  depth: fn(Point) -> F64,
) {
  for y in @span(center.y, reach, @dots.size / @columns) {
    for x in @span(center.x, reach, @columns) {
      point = Point { x: F64(x) + 0.5, y: F64(y) + 0.5 }.scaled(1.0 / @dots_per_mm)
      covered = (depth(point.minus(center)) * @dots_per_mm + 0.5).clamp(0.0, 1.0)
      if covered == 0.0 { continue }
      absorbed = min(covered * darkness * (1.0 + @jitter(grain)), 1.0)
      @dots[y * @columns + x] *= 1.0 - absorbed
    }
  }
}

fn Paper.span(self, middle: F64, reach: F64, count: Int) -> List<Int> {
  first = ((middle - reach) * @dots_per_mm - 1.0).to_int_clamped(0, count)
  end = ((middle + reach) * @dots_per_mm + 2.0).to_int_clamped(first, count)
  List.filled_by(end - first, at => first + at)
}

fn Paper.jitter(edit self, most: F64) -> F64 { (@rng.float() * 2.0 - 1.0) * most }

fn Paper.near(edit self, point: Point, most: F64) -> Point {
  Point { x: point.x + @jitter(most), y: point.y + @jitter(most) }
}

pub fn Paper.square(edit self, center: Point) {
  @block(center, form.mark_size, form.mark_size, 0.95)
}

pub fn Paper.block(edit self, center: Point, width: F64, height: F64, darkness: F64) {
  @paint(center, max(width, height) / 2.0, darkness, 0.0, offset => {
    min(width / 2.0 - offset.x.abs(), height / 2.0 - offset.y.abs())
  })
}

// A square that stands on one corner.
pub fn Paper.diamond(edit self, center: Point, side: F64, darkness: F64) {
  @paint(
    center,
    side,
    darkness,
    0.0,
    offset => side / 2.0 - (offset.x.abs() + offset.y.abs()) / 2.0.sqrt(),
  )
}

pub fn Paper.disc(edit self, center: Point, radius: F64, darkness: F64) {
  @paint(center, radius, darkness, 0.0, offset => radius - offset.length())
}

fn Paper.ring(edit self, center: Point, ink: F64) {
  (across, down) = (@form.bubble_width / 2.0, @form.bubble_height / 2.0)
  @paint(center, max(across, down) + 0.2, ink, 0.0, offset => {
    0.15 - depth_in_oval(offset, across, down).abs()
  })
}

// Prints a gray band behind a question. Its bubbles are left white, as they are on many forms.
pub fn Paper.tint_around(edit self, question: Int, darkness: F64) {
  (across, down) = (@form.bubble_width / 2.0, @form.bubble_height / 2.0)
  centers = @form.rows[question].map(bubble => bubble.center)
  middle = centers[0].plus(centers[centers.size - 1]).scaled(0.5)
  half_width = middle.x - centers[0].x + 8.0
  @paint(middle, half_width, darkness, 0.0, offset => {
    var depth = min(half_width - offset.x.abs(), form.row_pitch / 2.0 - offset.y.abs())
    for center in centers {
      if depth < -1.0 { break }
      depth = min(depth, -depth_in_oval(middle.plus(offset).minus(center), across, down))
    }

    depth
  })
}

fn depth_in_oval(offset: Point, across: F64, down: F64) -> F64 {
  radii = (offset.x / across).hypot(offset.y / down)
  if radii == 0.0 { min(across, down) } else { offset.length() * (1.0 / radii - 1.0) }
}

pub fn Paper.line(edit self, points: [Point], width: F64, darkness: F64) {
  if points.is_empty() { return }
  middle = Point { x: points.sum(point => point.x), y: points.sum(point => point.y) }.scaled(
    1.0 / F64(points.size)
  )
  var reach = 0.0
  for point in points { reach = max(reach, point.distance(middle) + width) }
  @paint(middle, reach, darkness, 0.0, offset => {
    var nearest = reach
    for at in 1..points.size {
      nearest = min(nearest, distance_to_segment(middle.plus(offset), points[at - 1], points[at]))
    }

    width / 2.0 - nearest
  })
}

fn distance_to_segment(point: Point, from: Point, to: Point) -> F64 {
  along = to.minus(from)
  share = (point.minus(from).dot(along) / along.dot(along)).clamp(0.0, 1.0)
  point.distance(from.plus(along.scaled(share)))
}

// Fills a bubble as a person would: off center, too large or too small, and unevenly. A light fill
// is also what an eraser leaves.
pub fn Paper.fill(edit self, question: Int, choice: Int, darkness: F64) {
  center = @near(@form.center(question, choice), 0.3)
  across = @form.bubble_width / 2.0 * (1.0 + @jitter(0.12))
  down = @form.bubble_height / 2.0 * (1.0 + @jitter(0.12))
  phase = @jitter(tau)
  @paint(center, max(across, down) + 0.2, darkness, 0.3, offset => {
    depth_in_oval(offset, across, down) + 0.15 * (phase + 5.0 * offset.y.atan2(offset.x)).sin()
  })
}

pub fn Paper.tick(edit self, question: Int, choice: Int, darkness: F64) {
  center = @form.center(question, choice)
  start = @near(center.plus(Point { x: -1.3, y: 0.0 }), 0.5)
  bottom = @near(center.plus(Point { x: -0.3, y: 1.2 }), 0.5)
  end = @near(center.plus(Point { x: 1.8, y: -1.8 }), 0.5)
  @line([start, bottom, end], 0.5, darkness)
}

pub fn Paper.cross(edit self, question: Int, choice: Int, darkness: F64) {
  center = @form.center(question, choice)
  for slant in [-1.6, 1.6] {
    start = @near(center.plus(Point { x: slant, y: -1.6 }), 0.5)
    end = @near(center.plus(Point { x: -slant, y: 1.6 }), 0.5)
    @line([start, end], 0.45, darkness)
  }
}

// Goes back and forth across a bubble, from its top to its bottom.
pub fn Paper.scribble(edit self, question: Int, choice: Int, strokes: Size, darkness: F64) {
  center = @form.center(question, choice)
  turns = List.filled_by(
    strokes + 1,
    at => @near(
      center.plus(Point {
        x: @form.bubble_width * if at % 2 == 0 { -0.4 } else { 0.4 },
        y: @form.bubble_height * 0.8 * (F64(at) / F64(strokes) - 0.5),
      }),
      0.15,
    ),
  )
  @line(turns, 0.5, darkness)
}

// A careful writer's round mark. It's nearly the same each time.
pub fn Paper.dot(edit self, question: Int, choice: Int, width: F64, darkness: F64) {
  center = @near(@form.center(question, choice), 0.15)
  @disc(center, width / 2.0, darkness * (1.0 + @jitter(0.1)))
}

// Fills the half of a bubble that lies in a direction, nearly the same way each time.
pub fn Paper.half_fill(edit self, question: Int, choice: Int, degrees: F64, darkness: F64) {
  center = @near(@form.center(question, choice), 0.15)
  toward = Point { x: degrees.to_radians().cos(), y: degrees.to_radians().sin() }
  radius = @form.bubble_width / 2.0
  @paint(center, radius, darkness * (1.0 + @jitter(0.1)), 0.0, offset => {
    min(radius - offset.length(), offset.dot(toward))
  })
}

// A careful writer's tick, from a sharp pencil.
pub fn Paper.neat_tick(edit self, question: Int, choice: Int, darkness: F64) {
  center = @form.center(question, choice)
  start = @near(center.plus(Point { x: -1.4, y: 0.0 }), 0.3)
  bottom = @near(center.plus(Point { x: -0.3, y: 1.4 }), 0.3)
  end = @near(center.plus(Point { x: 2.1, y: -2.1 }), 0.3)
  @line([start, bottom, end], 0.35, darkness * (1.0 + @jitter(0.1)))
}

// Draws the tick of a survey, which is 3.3 mm wide and high at a size of 1.
pub fn Paper.pen_tick(edit self, center: Point, pen: Pen) {
  @stroke(center, [(-1.4, 0.0), (-0.3, 1.4), (1.9, -1.9)], pen)
}

// Its cross is 3.6 mm wide and high.
pub fn Paper.pen_cross(edit self, center: Point, pen: Pen) {
  for x in [-1.8, 1.8] { @stroke(center, [(x, -1.8), (-x, 1.8)], pen) }
}

fn Paper.stroke(edit self, center: Point, corners: [(F64, F64)], pen: Pen) {
  turn = Point { x: pen.degrees.to_radians().cos(), y: pen.degrees.to_radians().sin() }
  points = corners.map(((x, y)) => {
    @near(center.plus(Point { x, y }.times(turn).scaled(pen.size)), pen.wander)
  })

  @line(points, pen.line, pen.darkness)
}

// Draws a round line, whose `width` is measured to the middle of it, as a ring's is.
pub fn Paper.hoop(edit self, center: Point, width: F64, line: F64, darkness: F64) {
  @paint(center, width / 2.0 + line, darkness, 0.0, offset => {
    line / 2.0 - (offset.length() - width / 2.0).abs()
  })
}

// A careful writer's circle around a bubble.
pub fn Paper.circle(edit self, question: Int, choice: Int, width: F64, darkness: F64) {
  @hoop(@near(@form.center(question, choice), 0.2), width, 0.5, darkness)
}

// Prints a table's cell around each bubble of a question.
pub fn Paper.cells_around(edit self, question: Int, line: F64, darkness: F64) {
  (across, down) = (form.choice_pitch / 2.0, form.row_pitch / 2.0)
  for center in @form.rows[question].map(bubble => bubble.center) {
    @paint(center, down + line, darkness, 0.0, offset => {
      line / 2.0 - max(offset.x.abs() - across, offset.y.abs() - down).abs()
    })
  }
}

// Lightens all that's on the paper so far, as a printer that's short of toner would have.
pub fn Paper.fade(edit self, remaining: F64) {
  for edit light in @dots { light = 1.0 - (1.0 - light) * remaining }
}

// Colors the whole page, under all that's on it so far.
pub fn Paper.dye(edit self, darkness: F64) {
  for edit light in @dots { light *= 1.0 - darkness }
}

// Casts the soft shadow of a fold right across the page. It fades as a bell curve does, whose
// standard deviation is `spread`.
pub fn Paper.crease(edit self, through: Point, degrees: F64, spread: F64, darkness: F64) {
  along = Point { x: degrees.to_radians().cos(), y: degrees.to_radians().sin() }
  for at in 0..@dots.size {
    dot = Point { x: F64(at % @columns) + 0.5, y: F64(at / @columns) + 0.5 }
    away = along.cross(dot.scaled(1.0 / @dots_per_mm).minus(through)) / spread
    @dots[at] *= 1.0 - darkness * (-away * away / 2.0).exp()
  }
}

// Leaves a circle of bare paper, as a tear or correction fluid does.
pub fn Paper.white_out(edit self, center: Point, radius: F64) { @white_around(center, 0.0, radius) }

// The same, but it spares what's within `spared` of the center.
pub fn Paper.white_around(edit self, center: Point, spared: F64, radius: F64) {
  for y in @span(center.y, radius, @dots.size / @columns) {
    for x in @span(center.x, radius, @columns) {
      point = Point { x: F64(x) + 0.5, y: F64(y) + 0.5 }.scaled(1.0 / @dots_per_mm)
      if spared <= point.distance(center) <= radius { @dots[y * @columns + x] = 1.0 }
    }
  }
}

// Sticks an opaque label on the paper, from its top left corner to its bottom right.
pub fn Paper.label(edit self, from: Point, to: Point, darkness: F64) {
  @patch(from.plus(to).scaled(0.5), to.x - from.x, to.y - from.y, 0.0, darkness)
}

// The same, about a center, and turned clockwise.
pub fn Paper.patch(edit self, center: Point, width: F64, height: F64, degrees: F64, darkness: F64) {
  turn = Point { x: degrees.to_radians().cos(), y: degrees.to_radians().sin() }
  @cover(center, width.hypot(height) / 2.0, darkness, offset => {
    Point { x, y } = offset.over(turn)
    min(width / 2.0 - x.abs(), height / 2.0 - y.abs())
  })
}

// A round sticker, or a punched hole that shows a lid of this darkness.
pub fn Paper.sticker(edit self, center: Point, radius: F64, darkness: F64) {
  @cover(center, radius, darkness, offset => radius - offset.length())
}

// Like `paint`, but it hides what's under the shape.
fn Paper.cover(edit self, center: Point, reach: F64, darkness: F64, depth: fn(Point) -> F64) {
  for y in @span(center.y, reach, @dots.size / @columns) {
    for x in @span(center.x, reach, @columns) {
      point = Point { x: F64(x) + 0.5, y: F64(y) + 0.5 }.scaled(1.0 / @dots_per_mm)
      covered = (depth(point.minus(center)) * @dots_per_mm + 0.5).clamp(0.0, 1.0)
      edit light = @dots[y * @columns + x]
      light += covered * (1.0 - darkness - light)
    }
  }
}

// Takes off the triangle that runs `size` along each edge from a corner, so that the lid shows.
pub fn Paper.tear(edit self, corner: Int, size: F64) { @tears[corner] = size }

fn Paper.is_torn_at(self, point: Point) -> Bool {
  (left, top, right, bottom) = (point.x, point.y, @form.width - point.x, @form.height - point.y)
  left + top < @tears[0]
    or right + top < @tears[1]
    or right + bottom < @tears[2]
    or left + bottom < @tears[3]
}

// Returns the share of the light that's reflected at a point, or none if it's off the paper.
pub fn Paper.light_at(self, point: Point) -> F64? {
  if @is_torn_at(point) { return none }

  (x, y) = (point.x * @dots_per_mm - 0.5, point.y * @dots_per_mm - 0.5)
  left = try x.floor().to_int(0, @columns - 2)
  top = try y.floor().to_int(0, @dots.size / @columns - 2)
  (across, down, at) = (x - F64(left), y - F64(top), top * @columns + left)
  above = @dots[at] * (1.0 - across) + @dots[at + 1] * across
  below = @dots[at + @columns] * (1.0 - across) + @dots[at + @columns + 1] * across
  above * (1.0 - down) + below * down
}
