import /simulator/form
import /simulator/paper { Paper }
import /simulator/scanner { Scanner }

test "the five marks are found, and not a fill, a bar or a frame" {
  var paper = Paper.print(form.card())
  for question in 0..10 { paper.fill(question, question % 5, 0.9) }
  paper.line([Point { x: 30.0, y: 98.0 }, Point { x: 36.0, y: 98.0 }], 3.0, 0.9)
  paper.square(Point { x: 12.0, y: 50.0 })
  paper.white_out(Point { x: 12.0, y: 50.0 }, 2.0)

  scanner = Scanner { degrees: each(0.0, 30.0), shading: 0.4, lid: 10.0 }
  scan = scanner.scan(paper)
  found = find(scan.image().check().shrink(2.0), 40.0, 0.5)
  expect found.size == 5
  for mark in paper.form.orientation_marks + paper.form.corners() {
    expect found.any(square => {
      scanner.page_point(paper, scan, square.center).distance(mark) < 0.3
        and square.side.is_near(24.0, 2.0)
    })
  }
}

test "a blob doesn't wrap around the edge of the image" {
  var is_dark = [false, false, true, true, false, true], blob = List<Size>()
  take_blob(edit is_dark, 3, 2, edit blob)
  expect blob == [2, 5]
  expect is_dark == [false, false, false, true, false, false]
}
