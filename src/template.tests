const page = [
  Point { x: 0.0, y: 0.0 },
  Point { x: 100.0, y: 0.0 },
  Point { x: 100.0, y: 150.0 },
  Point { x: 0.0, y: 150.0 },
]

fn row(y: F64, count: Size = 4) -> List<Bubble> {
  List.filled_by(count, at => Bubble { center: Point { x: 20.0 + 6.0 * F64(at), y } })
}

fn template_of(questions: [Question]) -> Template {
  Template {
    corners: page,
    mark_size: 6.0,
    orientation_marks: [],
    bubble_width: 5.0,
    bubble_height: 3.0,
    questions,
  }
}

fn check_rows(first: [Bubble], second: [Bubble]) {
  template_of([
    Question { kind: :single_choice, bubbles: first },
    Question { kind: :multiple_choice, bubbles: second },
  ]).check()
}

test "a question has from 1 to 64 bubbles" {
  expect check_rows(row(20.0, 1), row(30.0, 64)) succeeds
  expect check_rows(row(20.0, 0), row(30.0)) fails :bad_choice_count(0)
  expect check_rows(row(20.0), row(30.0, 65)) fails :bad_choice_count(1)
  expect template_of([]).check() fails :no_questions
}

test "bubbles may be close, but may not overlap" {
  expect check_rows(row(20.0), row(23.1)) succeeds
  expect check_rows(row(20.0), row(each(17.1, 20.0, 22.9))) fails :misplaced_bubble(1)
  expect check_rows(row(each(F64.nan(), F64.infinity())), row(20.0)) fails :misplaced_bubble(0)
}

test "corners have to go clockwise" {
  corners = each(
    [page[0], page[3], page[2], page[1]],
    [page[0], page[1], page[3], page[2]],
    [page[0], page[0], page[2], page[3]],
    [page[0], page[1], page[2], Point { x: F64.nan(), y: 150.0 }],
  )
  expect Template { ..template_of([]), corners }.check() fails :bad_corners
}

test "sizes and marks have to be real numbers" {
  size = each(0.0, -1.0, F64.nan(), F64.infinity())
  good = template_of([])
  expect Template { ..good, mark_size: size }.check() fails :bad_sizes
  expect Template { ..good, bubble_width: size }.check() fails :bad_sizes
  expect Template { ..good, bubble_height: size }.check() fails :bad_sizes

  lost = [Point { x: 1.0, y: F64.nan() }]
  expect Template { ..good, orientation_marks: lost }.check() fails :bad_orientation_mark
}
