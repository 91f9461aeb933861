import ./form

fn Scan.gray(self, x: F64, y: F64) -> u8 {
  @pixels[(y * 4.0).to_int_clamped() * @width + (x * 4.0).to_int_clamped()]
}

test "the orientation mark moves to the opposite corner when the sheet is upside down" {
  paper = Paper.print(form.card())
  upright = Scanner { border: 0.0, noise: 0.0 }.scan(paper)
  expect (upright.gray(28.0, 12.0), upright.gray(52.0, 98.0)) == (31, 240)

  turned = Scanner { border: 0.0, noise: 0.0, degrees: 180.0 }.scan(paper)
  expect (turned.gray(28.0, 12.0), turned.gray(52.0, 98.0)) == (240, 31)
}
