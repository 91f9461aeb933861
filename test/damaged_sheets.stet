// Reads random sheets whole, and again with a corner lost, with patches on them, or with both. A
// bubble that's half hidden has to go for review, and a question that's clear of the damage has to
// be read as it was.
//
// The arguments are the number of sheets for each kind, and the first seed.

import math { tau }
import random { Rng }
import /simulator/conditions { Conditions, between, harsh, ordinary, random_form, random_scanner }
import /simulator/form { Form }
import /simulator/paper { Paper }
import /simulator/results { Results }
import /simulator/scanner { Scanner }
import /src/geometry { Point }
import /src/output { doubtful }

// `sheets` is how many the gate draws. Beyond README.md's limits, a sheet may be refused.
table Kind | sheets: Int | loses_corner: Bool | has_patches: Bool | is_within_limits: Bool {
  torn     | 30          | true               | false             | true
  patched  | 30          | false              | true              | true
  both     | 20          | true               | true              | true
  strained | 40          | true               | true              | false
}

// README.md lets a sheet with three corner marks be half as tilted.
const three_marks = Conditions { ..ordinary, keystone: 0.01 }

// The page is warped as in a harsh scan, but can still be seen.
const warped = Conditions { ..ordinary, keystone: 0.05, stretch: 0.04, bow: harsh.bow }

type Damage = tear(Int, F64) | patch(Patch)

data Patch { center: Point, width: F64, height: F64, degrees: F64, darkness: F64 }

type Tally { refused: Int = 0, hidden: Int = 0, clear: Int = 0, changed: Int = 0, wrong: Int = 0 }

fn toward(turns: F64, length: F64) -> Point {
  Point { x: (tau * turns).cos(), y: (tau * turns).sin() }.scaled(length)
}

// Returns how far a point is from the damage, or 0 if it's hidden.
fn Damage.distance(self, layout: Form, point: Point) -> F64 {
  match self {
    :tear(corner, size) => {
      across = if corner is 0 | 3 { point.x } else { layout.width - point.x }
      down = if corner is 0 | 1 { point.y } else { layout.height - point.y }
      max(0.0, (across + down - size) / 2.0.sqrt())
    }
    :patch(patch) => {
      Point { x, y } = point.minus(patch.center).over(toward(patch.degrees / 360.0, 1.0))
      max(0.0, x.abs() - patch.width / 2.0).hypot(max(0.0, y.abs() - patch.height / 2.0))
    }
  }
}

// Returns points that are spread evenly over a bubble.
fn points_in(layout: Form, center: Point) -> List<Point> {
  List.filled_by(200, at => {
    Point { x, y } = toward(0.618 * F64(at), ((F64(at) + 0.5) / 200.0).sqrt() / 2.0)
    center.plus(Point { x: x * layout.bubble_width, y: y * layout.bubble_height })
  })
}

fn hidden_share(layout: Form, damages: [Damage], center: Point) -> F64 {
  points = points_in(layout, center)
  hidden = points.count(point => damages.any(damage => damage.distance(layout, point) == 0.0))
  F64(hidden) / F64(points.size)
}

// Whether the damage is over a ring's width from the question's rings.
fn is_clear(layout: Form, damages: [Damage], question: Int) -> Bool {
  layout.rows[question].all(bubble => damages.all(damage => {
    damage.distance(layout, bubble.center) > 1.5 * layout.bubble_width
  }))
}

// The mark is torn off, covered, stapled, or folded away so that another square shows near it.
fn lose_corner(edit paper: Paper, edit rng: Rng) -> Damage {
  corner = rng.below(4)
  center = paper.form.corners()[corner]
  match rng.below(5) {
    0 => :patch(Patch { center, width: 12.0, height: 12.0, degrees: 0.0, darkness: rng.float() })
    1 => {
      (through, half) = (center.plus(toward(rng.float(), 2.0)), toward(rng.float(), 6.0))
      paper.line([through.minus(half), through.plus(half)], 0.8, 0.8)
      :tear(corner, 0.0)
    }
    2 if corner != 0 => {
      inward = Point {
        x: if corner == 3 { 1.0 } else { -1.0 },
        y: if corner == 1 { 1.0 } else { -1.0 },
      }

      paper.white_out(center, 5.0)
      paper.square(center.plus(inward.scaled(between(edit rng, 0.0, 6.0))))
      :tear(corner, 0.0)
    }
    // The orientation mark is near the first corner.
    else => :tear(
      corner,
      between(edit rng, 18.0, if corner == 0 { 31.0 } else { 0.55 * paper.form.width }),
    )
  }
}

// It's wide enough not to pass for a fill, and lies anywhere near a bubble.
fn random_patch(edit rng: Rng, layout: Form) -> Patch {
  row = layout.rows[rng.below(layout.rows.size)]
  Patch {
    center: row[rng.below(row.size)].center.plus(toward(rng.float(), 8.0 * rng.float())),
    width: between(edit rng, 9.0, 25.0),
    height: between(edit rng, 9.0, 15.0),
    degrees: if rng.chance(0.5) { 0.0 } else { 180.0 * rng.float() },
    darkness: [0.0, 0.15, 0.95, rng.float(), rng.float()][rng.below(5)],
  }
}

// Returns the set of choices that's marked in each question.
fn take_test(edit paper: Paper, edit rng: Rng) -> List<u64> {
  pressure = between(edit rng, 0.35, 0.85)
  List.filled_by(paper.form.rows.size, question => {
    count = paper.form.rows[question].size
    choice = rng.below(count)
    if rng.chance(0.15) {
      paper.fill(question, (choice + 1) % count, pressure * between(edit rng, 0.05, 0.2))
    }

    if rng.chance(0.15) { return 0 }
    paper.fill(question, choice, pressure)
    u64(1) << choice
  })
}

// Whether the damage is so great that the sheet may be refused: it touches a tenth of the rings,
// the orientation mark, a second corner mark, or as many rings at an edge as a slip would lose.
fn is_severe(layout: Form, damages: [Damage]) -> Bool {
  centers = layout.template(layout.questions()).centers()
  is_touched = centers.map(
    center => damages.any(damage => damage.distance(layout, center) < 0.6 * layout.bubble_width)
  )
  is_touched.count(touched => touched) * 10 > centers.size
    or damages.any(
      damage => layout.orientation_marks.any(mark => damage.distance(layout, mark) < 6.0)
    )
    or damages[1..].any(damage => layout.corners().any(mark => damage.distance(layout, mark) < 4.5))
    or [centers[0].y, centers[centers.size - 1].y].any(y => {
      centers.all(center => center.y != y or hidden_share(layout, damages, center) > 0.0)
    })
}

fn Tally.add_sheet(edit self, seed: Int, kind: Kind) {
  var rng = random.new(seed)
  layout = if rng.chance(0.3) { form.letter() } else { random_form(edit rng) }
  dpi = between(edit rng, 100.0, 200.0) * max(1.0, 4.6 / layout.bubble_height)
  var paper = Paper.print(layout, dpi / 25.4, between(edit rng, 0.3, 0.9), seed)
  marks = take_test(edit paper, edit rng)
  worst = if not kind.is_within_limits {
    warped
  } else if kind.loses_corner {
    three_marks
  } else {
    ordinary
  }

  scanner = random_scanner(edit rng, worst)
  whole = if kind.is_within_limits { some(Results.read(paper, scanner)) } else { none }

  var damages = List<Damage>()
  if kind.loses_corner { damages.push(lose_corner(edit paper, edit rng)) }
  if kind.has_patches {
    for _ in 0..=layout.rows.size / 40 { damages.push(:patch(random_patch(edit rng, layout))) }
  }

  for damage in damages {
    match damage {
      :tear(corner, size) => paper.tear(corner, size)
      :patch(Patch { center, width, height, degrees, darkness }) =>
        paper.patch(center, width, height, degrees, darkness)
    }
  }

  results = Results.read(paper, scanner) catch problem {
    @refused += 1
    if kind.is_within_limits and not is_severe(layout, damages) {
      @wrong += 1
      Console.print("{kind.name}, seed {seed}: {problem.message()}")
    }

    return
  }

  for question, answer in results.answers {
    var is_right =
      answer.status == doubtful or results.is_faithful(question, marks[question], layout.kind)
    for choice, bubble in layout.rows[question] {
      if hidden_share(layout, damages, bubble.center) < 0.5 { continue }
      @hidden += 1
      if answer.status != doubtful or not results.keeps(question, choice) { is_right = false }
    }

    if whole is some(before) and is_clear(layout, damages, question) {
      @clear += 1
      if answer != before.answers[question] { @changed += 1 }
    }

    if not is_right {
      @wrong += 1
      Console.print(
        "{kind.name}, seed {seed}, question {question}: read {answer}, drew {marks[question]}"
      )
    }
  }
}

fn main() -> u8 {
  (sheets, first_seed) = match Env.args().map(arg => arg.to_int()) {
    [] => (none, 0)
    [some(count), some(seed)] => (some(count), seed)
    else => panic("the arguments are a number of sheets and the first seed")
  }

  var has_passed = true
  for kind in Kind.all {
    var tally = Tally {}
    for seed in first_seed..first_seed + (sheets else kind.sheets) { tally.add_sheet(seed, kind) }
    Tally { refused, hidden, clear, changed, wrong } = tally
    Console.print(
      "{kind.name}: {refused} sheets refused; {hidden} bubbles hidden; {changed} of {clear} clear questions changed; {wrong} wrong"
    )

    // A question that's at a limit can fall on its other side.
    if wrong > 0 or changed * 500 > clear { has_passed = false }
  }

  if has_passed { 0 } else { 1 }
}
