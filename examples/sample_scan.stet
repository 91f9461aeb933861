// Writes a made-up scan of a filled form, as a PGM file, for those who have no scanner at hand.
// The sheet is crooked, faint and upside down. It can be torn, have a label on it, or have ticks
// in place of fills.

import io
import /simulator/form
import /simulator/paper { Paper, Pen }
import /simulator/scanner { Scanner }
import /src/geometry { Point }

fn filled_sheet(dots_per_mm: F64) -> Paper {
  var paper = Paper.print(form.letter(), dots_per_mm)
  paper.fill(0, 1, 0.6)   // Question 1 is B.
  paper.fill(1, 0, 0.12)  // Question 2 was A, which was erased, and is now D.
  paper.fill(1, 3, 0.6)
  paper.fill(3, 0, 0.6)  // Question 3 was skipped, and question 4 has two marks.
  paper.fill(3, 2, 0.6)
  paper.fill(4, 4, 0.27)  // Question 5 is either a light E or a poor erasure.
  paper.tick(5, 2, 0.7)   // Question 6 has a tick.
  for question in 6..100 { paper.fill(question, question % 5, 0.6) }
  paper
}

fn ticked_sheet(dots_per_mm: F64) -> Paper {
  var paper = Paper.print(form.letter(), dots_per_mm, 0.7)
  for question in 0..100 {
    paper.pen_tick(paper.form.center(question, question % 5), Pen {})
  }

  paper
}

fn main() -> u8 {
  args = Env.args()
  [path, dpi_text, ..] = args else return usage()
  dpi = dpi_text.to_int() else return usage()
  if not 10 <= dpi <= 1200 { return usage() }

  scanner = Scanner {
    degrees: 184.0,
    keystone: 0.01,
    bow: Point { x: 0.5, y: 1.2 },
    black: 140.0,
    lid: 30.0,
    shading: 0.15,
  }

  is_ticked = args.size > 2 and args[2] == "ticked"
  var paper = if is_ticked { ticked_sheet(F64(dpi) / 25.4) } else { filled_sheet(F64(dpi) / 25.4) }
  for damage in args[if is_ticked { 3 } else { 2 }..] {
    if damage == "torn" {
      paper.tear(2, 30.0)
    } else if damage == "labeled" {
      paper.label(Point { x: 66.0, y: 122.5 }, Point { x: 105.0, y: 136.5 }, 0.0)
    } else {
      return usage()
    }
  }

  scan = scanner.scan(paper)
  io.save("{path}", concat(["P5 {scan.width} {scan.height} 255\n", scan.pixels]))
  0
}

fn usage() -> u8 {
  Log.line(
    "usage: sample_scan FILE.pgm DPI [ticked] [torn] [labeled], where DPI is from 10 to 1200"
  )
  2
}
