// Reads random sheets from students who circle bubbles, on forms that have lines of their own. Each
// circle has to go for review, and the rest of the sheet has to be read as if it weren't there.
//
// The arguments are the number of sheets for each setting, and the first seed.

import math { tau }
import random { Rng }
import /simulator/conditions { Conditions, between, ordinary, random_form, random_scanner }
import /simulator/form { Form }
import /simulator/paper { Paper }
import /simulator/results { Results }
import /simulator/scanner { Scanner }
import /src/geometry { Point }
import /src/output { doubtful }
import /src/template { Bubble }

// `lightest` is README.md's limit for a thin circle that's clear of the print.
table Setting     | least_dpi: F64 | most_dpi: F64 | lightest: F64 | ink: F64 {
  sharp           | 150.0          | 300.0         | 0.35          | 0.25
  ordinary        | 100.0          | 200.0         | 0.5           | 0.25
  brightened      | 150.0          | 300.0         | 0.55          | 0.6
  black_and_white | 300.0          | 300.0         | 0.65          | 0.7
}

// What a form has on or around its rings.
type Style = plain | heavy_rings | double_rings | cells | some_cells | tinted | tight

// A student's circles lie between `nearest` times the ring and one and a half times its width.
data Hand { nearest: F64, line: F64, darkness: F64 }

// What a student left in one question. Each is a set of choices.
data Drawn { filled: u64, circled: u64 }

type Tally {
  refused: Int = 0,
  circled: Int = 0,
  settled: Int = 0,
  doubted: Int = 0,
  wrong: Int = 0,
}

fn scanner_for(edit rng: Rng, setting: Setting) -> Scanner {
  sharp = Conditions { ..ordinary, blur: 0 }
  even = Conditions { ..sharp, black: 30.0, shading: 0.05 }
  match setting {
    :sharp => random_scanner(edit rng, sharp)
    :ordinary => random_scanner(edit rng, ordinary)
    :brightened => Scanner {
      ..random_scanner(edit rng, even),
      white: between(edit rng, 255.0, 300.0),
    }
    :black_and_white => Scanner { ..random_scanner(edit rng, even), threshold: 128 }
  }
}

// Moves the bubbles together until they nearly touch.
fn tightened(layout: Form) -> Form {
  first = layout.center(0, 0)
  across = 1.15 * layout.bubble_width / form.choice_pitch
  down = 1.15 * layout.bubble_height / form.row_pitch
  rows = layout.rows.map(row => row.map(bubble => {
    offset = bubble.center.minus(first)
    Bubble { ..bubble, center: first.plus(Point { x: offset.x * across, y: offset.y * down }) }
  }))

  Form { ..layout, rows }
}

fn printed(edit rng: Rng, setting: Setting, style: Style, seed: Int) -> Paper {
  spaced = random_form(edit rng)
  layout = if style == :tight { tightened(spaced) } else { spaced }
  dpi = between(edit rng, setting.least_dpi, setting.most_dpi)
    * max(1.0, 4.6 / layout.bubble_height)
  ink = between(edit rng, setting.ink, 0.7)
  var paper = Paper.print(layout, dpi / 25.4, ink, seed)
  for question, row in layout.rows {
    is_in_band = question / 5 % 2 == 0
    if style == :cells or (style == :some_cells and is_in_band) {
      paper.cells_around(question, 0.2, ink)
    }

    if style == :tinted and is_in_band { paper.tint_around(question, 0.15) }
    for bubble in row {
      if style == :heavy_rings { paper.line(outline(layout, bubble.center, 1.0), 0.45, 1.0) }
      if style == :double_rings { paper.line(outline(layout, bubble.center, 1.15), 0.15, ink) }
    }
  }

  paper
}

// Returns a point of a ring, from its center.
fn on_ring(layout: Form, turns: F64) -> Point {
  Point {
    x: layout.bubble_width * (tau * turns).cos(),
    y: layout.bubble_height * (tau * turns).sin(),
  }.scaled(0.5)
}

fn outline(layout: Form, center: Point, scale: F64) -> List<Point> {
  List.filled_by(37, at => center.plus(on_ring(layout, F64(at) / 36.0).scaled(scale)))
}

// The line may be off center, oval or a spiral, and may stop short or overlap itself.
fn circle(edit paper: Paper, edit rng: Rng, center: Point, hand: Hand) {
  (start, turns) = (rng.float(), max(0.75, between(edit rng, 0.65, 1.2)))
  (size, unsteadiness) = (rng.float(), rng.float())
  [aside, oval, spiral] =
    List.filled_by(3, _ => unsteadiness * between(edit rng, -0.5, 0.5)) else never
  points = List.filled_by(49, at => {
    turn = turns * F64(at) / 48.0
    out = (
      size + aside * (tau * turn).cos() + oval * (2.0 * tau * turn).sin() + spiral * (turn - 0.5)
    ).clamp(0.0, 1.0)
    ring = on_ring(paper.form, start + turn)
    farthest = 0.75 * paper.form.bubble_width / ring.length()
    center.plus(ring.scaled(hand.nearest + (farthest - hand.nearest) * out))
  })

  paper.line(points, hand.line, hand.darkness)
}

// A circle may be as thin and light as README.md allows on that form.
fn random_hand(edit rng: Rng, setting: Setting, style: Style) -> Hand {
  if style == :plain {
    return Hand { nearest: 1.25, line: 0.35, darkness: setting.lightest }
  }

  Hand {
    nearest: if style is :heavy_rings | :double_rings { 1.25 } else { 1.0 },
    line: max(0.5, between(edit rng, 0.2, 0.9)),
    darkness: max(0.65, between(edit rng, 0.5, 0.85)),
  }
}

// The student may circle nothing, a few answers or all of them, and may favor one letter.
fn take_test(edit paper: Paper, edit rng: Rng, hand: Hand) -> List<Drawn> {
  count = paper.form.rows[0].size
  (circling, has_favorite) = ([0.0, 0.1, 0.5, 1.0, 1.0][rng.below(5)], rng.chance(0.3))
  List.filled_by(paper.form.rows.size, question => {
    choice = if has_favorite { 1 } else { rng.below(count) }
    other = (choice + 1 + rng.below(count - 1)) % count
    if not rng.chance(circling) {
      if rng.chance(0.15) { paper.fill(question, other, between(edit rng, 0.04, 0.14)) }
      if rng.chance(0.2) { return Drawn { filled: 0, circled: 0 } }
      paper.fill(question, choice, 0.7)
      return Drawn { filled: 1 << choice, circled: 0 }
    }

    circle(edit paper, edit rng, paper.form.center(question, choice), hand)
    if rng.chance(0.7) { return Drawn { filled: 0, circled: 1 << choice } }
    if rng.chance(0.5) {
      paper.fill(question, other, 0.7)
      return Drawn { filled: 1 << other, circled: 1 << choice }
    }

    circle(edit paper, edit rng, paper.form.center(question, other), hand)
    Drawn { filled: 0, circled: (1 << choice) | (1 << other) }
  })
}

fn Tally.add_sheet(edit self, seed: Int, setting: Setting) {
  var rng = random.new(seed)
  style = Style.all[seed % Style.all.size]
  var paper = printed(edit rng, setting, style, seed)
  hand = random_hand(edit rng, setting, style)
  drawn = take_test(edit paper, edit rng, hand)
  results = Results.read(paper, scanner_for(edit rng, setting)) catch problem {
    @refused += 1
    Console.print("{setting.name}, {style.name}, seed {seed}: {problem.message()}")
    return
  }

  for question, Drawn { filled, circled } in drawn {
    answer = results.answers[question]
    if not results.is_faithful(question, filled | circled, paper.form.kind)
        or (circled != 0 and answer.status != doubtful) {
      @wrong += 1
      Console.print(
        "{setting.name}, {style.name}, seed {seed}, question {question}: read {answer}, circled {circled}"
      )
    } else if circled != 0 {
      @circled += 1
    } else if answer.status == doubtful {
      @doubted += 1
    } else {
      @settled += 1
    }
  }
}

fn main() -> u8 {
  (sheets, first_seed) = match Env.args().map(arg => arg.to_int()) {
    [] => (28, 0)
    [some(count), some(seed)] => (count, seed)
    else => panic("the arguments are a number of sheets and the first seed")
  }

  var has_passed = true
  for setting in Setting.all {
    var tally = Tally {}
    for seed in first_seed..first_seed + sheets { tally.add_sheet(seed, setting) }
    Tally { refused, circled, settled, doubted, wrong } = tally
    Console.print(
      "{setting.name}: {refused} sheets refused; {circled} circled, {settled} settled, {doubted} doubted, {wrong} wrong"
    )

    // A large circle can stray into the next question, and a blurred one can hide a pale ring.
    if wrong > 0 or refused * 50 > sheets or doubted * 50 > settled { has_passed = false }
  }

  if has_passed { 0 } else { 1 }
}
