// Reads random sheets of ticks and crosses, with the switch off and on. Ticks may only settle a
// question that was doubtful, and only as it was drawn. Nearly every clear one has to be answered.
//
// The arguments are the number of sheets for each setting, and the first seed.

import math { tau }
import random { Rng }
import /bubbles { Summary }
import /simulator/conditions { Conditions, between, harsh, ordinary, random_form, random_scanner }
import /simulator/form { Form }
import /simulator/paper { Paper, Pen }
import /simulator/results { Results }
import /simulator/scanner { Scanner }
import /src/geometry { Point }
import /src/output { answered, doubtful }

// `least_answered` percent of the clear ticks have to be answered. If a sheet `has_strays`, some of
// its questions have something that mustn't become an answer.
table Setting | least_dpi: F64 | has_strays: Bool | least_answered: Int {
  clear       | 150.0          | false            | 99
  favorite    | 150.0          | false            | 95
  strays      | 150.0          | true             | 90
  painted     | 150.0          | true             | 0
  harsh       | 60.0           | true             | 0
}

// On these, specks, a letter or an erasure once passed for a tick, or a light tick for an erasure.
const hard_seeds: List<(Setting, Int)> = [
  (:harsh, 159),
  (:harsh, 370),
  (:harsh, 5_000_025),
  (:harsh, 6_000_618),
  (:painted, 39),
  (:painted, 69),
  (:painted, 160),
]

type Stray = erased_fill | erased_tick | small_circle | speck | long_line | circled_tick

// What a student left in one question. It's clear if that's just one clear tick or cross.
data Drawn { marks: u64, is_clear: Bool = false, stray: Stray? = none }

type Tally { refused: Int = 0, clear: Int = 0, taken: Int = 0, wrong: Int = 0 }

fn toward(turns: F64, length: F64) -> Point {
  Point { x: (tau * turns).cos(), y: (tau * turns).sin() }.scaled(length)
}

// Its ticks span from half of the ring to 1 mm past it.
fn random_pen(edit rng: Rng, layout: Form) -> Pen {
  Pen {
    line: max(0.4, between(edit rng, 0.3, 0.9)),
    darkness: max(0.5, between(edit rng, 0.4, 0.9)),
    size: between(edit rng, 0.75, 1.15) * layout.bubble_width / 4.6,
    degrees: between(edit rng, -15.0, 15.0),
  }
}

fn tick(edit paper: Paper, center: Point, pen: Pen, is_cross: Bool) {
  if is_cross { paper.pen_cross(center, pen) } else { paper.pen_tick(center, pen) }
}

fn draw_stray(
  edit paper: Paper,
  edit rng: Rng,
  question: Int,
  choice: Int,
  pen: Pen,
  stray: Stray,
) {
  center = paper.form.center(question, choice)
  near = center.plus(toward(rng.float(), 1.2 * rng.float()))
  match stray {
    :erased_fill => paper.fill(question, choice, between(edit rng, 0.04, 0.15))
    :erased_tick => {
      erased = Pen { ..pen, darkness: between(edit rng, 0.05, 0.18) }
      tick(edit paper, center, erased, rng.chance(0.5))
    }
    // A smaller one can blur into a fill, even with the switch off.
    :small_circle => paper.hoop(near, between(edit rng, 3.6, 5.5), 0.5, 0.65)
    :speck => paper.disc(near, 0.5, pen.darkness)
    :long_line => {
      along = toward(rng.float(), 7.0)
      paper.line([near.minus(along), near.plus(along)], 0.4, pen.darkness)
    }
    :circled_tick => {
      tick(edit paper, center, pen, rng.chance(0.5))

      // As README.md says, a dark ring can hide a circle that lies on it.
      paper.circle(question, choice, between(edit rng, 1.25, 1.4) * paper.form.bubble_width, 0.65)
    }
  }
}

fn take_test(edit paper: Paper, edit rng: Rng, setting: Setting) -> List<Drawn> {
  count = paper.form.rows[0].size
  pen = random_pen(edit rng, paper.form)
  (crosses, fills) = ([0.0, 0.5, 1.0][rng.below(3)], [0.0, 0.0, 0.3][rng.below(3)])
  loyalty = if setting == :favorite { min(1.0, between(edit rng, 0.3, 1.3)) } else { 0.0 }
  List.filled_by(paper.form.rows.size, question => {
    choice = if rng.chance(loyalty) { 1 } else { rng.below(count) }
    other = (choice + 1 + rng.below(count - 1)) % count
    var drawn = Drawn { marks: u64(1) << choice }
    if setting != :favorite and rng.chance(0.1) {
      drawn.marks = 0
    } else if rng.chance(fills) {
      paper.fill(question, choice, pen.darkness)
    } else {
      tick(edit paper, paper.form.center(question, choice), pen, rng.chance(crosses))
      drawn.is_clear = true
    }

    if setting.has_strays and rng.chance(0.3) {
      drawn.is_clear = false
      if rng.chance(0.2) {
        // A second tick may be as light as README.md says is kept.
        darkness = between(edit rng, if setting == :harsh { 0.5 } else { 0.35 }, 0.8)
        paper.neat_tick(question, other, darkness)
        drawn.marks |= u64(1) << other
      } else {
        stray = Stray.all[rng.below(Stray.all.size)]
        draw_stray(edit paper, edit rng, question, other, pen, stray)
        drawn.stray = stray
      }
    }

    drawn
  })
}

// Colors the paper, and paints out the letters of a few bubbles or of most.
fn paint(edit paper: Paper, edit rng: Rng) {
  paper.dye(between(edit rng, 0.0, 0.4))
  share = between(edit rng, 0.05, 0.7)
  for center in paper.form.rows.flat_map(row => row.map(bubble => bubble.center)) {
    if rng.chance(share) {
      radius = between(edit rng, 0.65, 0.8) * paper.form.bubble_height / 2.0
      paper.white_out(center.plus(toward(rng.float(), 0.3)), radius)
    }
  }
}

fn Tally.add_sheet(edit self, seed: Int, setting: Setting) {
  var rng = random.new(seed)
  layout = random_form(edit rng)
  dpi = between(edit rng, setting.least_dpi, 300.0) * max(1.0, 4.6 / layout.bubble_height)
  var paper = Paper.print(
    layout,
    dpi / 25.4,
    between(edit rng, 0.3, 0.9),
    seed,
    between(edit rng, 0.25, 0.35),
  )
  if setting == :painted { paint(edit paper, edit rng) }
  drawn = take_test(edit paper, edit rng, setting)
  scan = random_scanner(edit rng, if setting == :harsh { harsh } else { ordinary }).scan(paper)
  off = Results.of_scan(layout, scan) catch _ {
    @refused += 1
    return
  }

  on = Results.of_scan(Form { ..layout, accepts_ticks: true }, scan)
  still_doubtful = off.review.filter(item => on.answers[item.question].status == doubtful)
  if on.review != still_doubtful
      or on.summary != (Summary { ..off.summary, review_count: still_doubtful.size }) {
    @wrong += 1
    Console.print("{setting.name}, seed {seed}: the reviews or the summary changed")
  }

  for question, Drawn { marks, is_clear, stray } in drawn {
    answer = on.answers[question]
    is_settled = off.answers[question].status == doubtful
      and answer.status == answered
      and on.is_faithful(question, marks, layout.kind)
      and stray != Stray.circled_tick
    if answer != off.answers[question] and not is_settled {
      @wrong += 1
      Console.print(
        "{setting.name}, seed {seed}, question {question}: read {answer}, drew {marks} and {stray?.name else "no stray"}"
      )
    }

    if is_clear { @clear += 1 }
    if is_clear and answer.choices == marks { @taken += 1 }
  }
}

fn main() -> u8 {
  (sheets, first_seed) = match Env.args().map(arg => arg.to_int()) {
    [] => (20, 0)
    [some(count), some(seed)] => (count, seed)
    else => panic("the arguments are a number of sheets and the first seed")
  }

  var has_passed = true
  for setting in Setting.all {
    var tally = Tally {}
    for seed in first_seed..first_seed + sheets { tally.add_sheet(seed, setting) }
    for (hard, seed) in hard_seeds {
      if hard == setting { tally.add_sheet(seed, setting) }
    }

    Console.print(
      "{setting.name}: {tally.refused} sheets refused; {tally.taken} of {tally.clear} clear ticks answered; {tally.wrong} wrong"
    )
    is_useful = tally.taken * 100 >= tally.clear * setting.least_answered
      and (setting.has_strays or tally.refused == 0)
    if tally.wrong > 0 or not is_useful { has_passed = false }
  }

  if has_passed { 0 } else { 1 }
}
