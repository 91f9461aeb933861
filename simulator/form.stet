// Forms for the tests and the sample scan, in millimeters.

import /src/geometry { Point }
import /src/template { Bubble, Kind, Question, Template }

pub data Form {
  width: F64,
  height: F64,
  orientation_marks: List<Point>,
  // The bubbles of each question.
  rows: List<List<Bubble>>,
  bubble_width: F64 = 4.6,
  bubble_height: F64 = 4.6,
  kind: Kind = :single_choice,
  accepts_ticks: Bool = false,
}

pub const mark_size = 6.0
const margin = 12.0
pub const choice_pitch = 6.5
pub const row_pitch = 7.0
const column_pitch = 45.0

// Has 100 questions, with the choices A to E. examples/sample_form.h has the same layout.
pub fn letter() -> Form { grid(216.0, 280.0, 4, 25) }

// Has 10 questions, and is quick to draw.
pub fn card() -> Form { grid(80.0, 110.0, 1, 10) }

// The grid is centered, so only the orientation mark shows which way up the form is.
pub fn grid(width: F64, height: F64, columns: Size, rows: Size) -> Form {
  left = (width - column_pitch * F64(columns - 1) - choice_pitch * 4.0) / 2.0
  top = (height - row_pitch * F64(rows - 1)) / 2.0
  Form {
    width,
    height,
    orientation_marks: [Point { x: margin + 16.0, y: margin }],
    rows: List.filled_by(columns * rows, question => List.filled_by(5, choice => Bubble {
      center: Point {
        x: left + column_pitch * F64(question / rows) + choice_pitch * F64(choice),
        y: top + row_pitch * F64(question % rows),
      },
      label: 'A' + u8(choice),
    })),
  }
}

// Keeps the first few choices of each question.
pub fn Form.with_choices(self, count: Size) -> Form {
  Form { ..self, rows: @rows.map(row => copy row[..count]) }
}

pub fn Form.without_letters(self) -> Form {
  Form { ..self, rows: @rows.map(row => row.map(bubble => Bubble { ..bubble, label: 0 })) }
}

pub fn Form.corners(self) -> [Point; 4] {
  [
    Point { x: margin, y: margin },
    Point { x: @width - margin, y: margin },
    Point { x: @width - margin, y: @height - margin },
    Point { x: margin, y: @height - margin },
  ]
}

pub fn Form.center(self, question: Int, choice: Int) -> Point { @rows[question][choice].center }

pub fn Form.questions(self) -> List<Question> {
  var questions = List<Question>()
  for bubbles in @rows { questions.push(Question { kind: @kind, bubbles }) }
  questions
}

pub fn Form.template(self, questions: [Question]) -> Template {
  Template {
    corners: @corners(),
    mark_size,
    orientation_marks: @orientation_marks,
    bubble_width: @bubble_width,
    bubble_height: @bubble_height,
    questions,
    accepts_ticks: @accepts_ticks,
  }
}
