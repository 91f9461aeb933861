// Reads random sheets that have something other than the orientation mark where a half turn or a
// mirror would put it. A sheet has to be read if its own mark shows where it should, and refused if
// it doesn't.
//
// The arguments are the number of sheets, and the first seed.

import math { tau }
import random { Rng }
import /simulator/conditions { between, ordinary, random_scanner }
import /simulator/form { Form }
import /simulator/paper { Paper }
import /simulator/results { Results }
import /simulator/scanner { Scanner }
import /src/geometry { Point }

// Whether the sheet is as it should be, has lost its mark, or is scanned as a mirror image.
type State = sound | mark_is_gone | mirrored

type Shape = blot | oval | logo | bar | small_square | large_square | frame | diamond | cross

fn near(edit rng: Rng, point: Point, most: F64) -> Point {
  point.plus(Point { x: between(edit rng, -most, most), y: between(edit rng, -most, most) })
}

fn toward(turns: F64, length: F64) -> Point {
  Point { x: (tau * turns).cos(), y: (tau * turns).sin() }.scaled(length)
}

fn draw(edit paper: Paper, edit rng: Rng, shape: Shape, center: Point) {
  (darkness, size) = (between(edit rng, 0.55, 0.95), rng.float())
  match shape {
    :blot => paper.disc(center, 2.0 + 3.0 * size, darkness)
    :oval => {
      half = toward(rng.float(), 1.0)
      paper.line([center.minus(half), center.plus(half)], 4.0 + 3.0 * size, darkness)
    }
    :logo => paper.block(center, 9.0 + 7.0 * size, between(edit rng, 5.0, 10.0), darkness)
    :bar => paper.block(center, 3.0 + size, between(edit rng, 6.0, 12.0), darkness)
    :small_square => paper.block(center, 3.0 + size, 3.0 + size, darkness)
    :large_square => paper.block(center, 8.5 + 4.0 * size, 8.5 + 4.0 * size, darkness)
    :frame => {
      paper.block(center, form.mark_size, form.mark_size, darkness)
      paper.white_out(center, 1.2 + size)
    }
    :diamond => paper.diamond(center, 5.0 + 3.0 * size, darkness)
    :cross => {
      paper.block(center, 7.0, 3.0 + size, darkness)
      paper.block(center, 3.0 + size, 7.0, darkness)
    }
  }
}

// Returns whether the sheet came out as it should.
fn passes(seed: Int) -> Bool {
  var rng = random.new(seed)
  (shape, state) = (Shape.all[rng.below(Shape.all.size)], State.all[rng.below(State.all.size)])

  // The mark may be halfway down the page, where an uneven feed moves it most.
  mark = if rng.chance(0.7) { Point { x: 28.0, y: 12.0 } } else { Point { x: 12.0, y: 45.0 } }
  layout = Form { ..form.grid(90.0, 110.0, 1, 10), orientation_marks: [mark] }
  var paper = Paper.print(layout, between(edit rng, 100.0, 300.0) / 25.4, 0.7, seed)
  for question in 0..10 { paper.fill(question, question % 5, 0.65) }

  is_mirrored = state == :mirrored
  opposite = Point {
    x: layout.width - mark.x,
    y: if is_mirrored { mark.y } else { layout.height - mark.y },
  }

  draw(edit paper, edit rng, shape, near(edit rng, opposite, 1.0))
  if state == :mark_is_gone {
    paper.white_out(mark, 5.0)
  } else {
    for _ in 0..rng.below(3) {
      (through, half) = (near(edit rng, mark, 3.0), toward(rng.float(), 7.0))
      paper.line([through.minus(half), through.plus(half)], 0.5, 0.65)
    }
  }

  scanner = Scanner { ..random_scanner(edit rng, ordinary), is_mirrored }
  results = Results.read(paper, scanner) catch problem {
    if state != :sound and problem == :orientation_unknown { return true }
    Console.print("seed {seed}, {shape.name}, {state.name}: {problem.message()}")
    return false
  }

  is_right = List.filled_by(10, question => results.keeps(question, question % 5)).all(kept => kept)
  if state == :sound and is_right { return true }
  Console.print("seed {seed}, {shape.name}, {state.name}: read wrongly")
  false
}

fn main() -> u8 {
  (sheets, first_seed) = match Env.args().map(arg => arg.to_int()) {
    [] => (300, 0)
    [some(count), some(seed)] => (count, seed)
    else => panic("the arguments are a number of sheets and the first seed")
  }

  var failed = 0
  for seed in first_seed..first_seed + sheets {
    if not passes(seed) { failed += 1 }
  }

  Console.print("{failed} of {sheets} sheets were read or refused wrongly")
  if failed == 0 { 0 } else { 1 }
}
