const twelve = [u8(0); 12]

fn is_accepted(width: Int, height: Int, stride: Int) -> Bool {
  _ = Image { pixels: twelve, width, height, stride }.check() catch :bad_image { return false }
  true
}

test is_accepted {
  4, 3, 4                             => true
  2, 3, 5                             => true
  3, 3, 5                             => false
  4, 4, 4                             => false
  4, 2, 3                             => false
  0, 3, 4                             => false
  4, -1, 4                            => false
  1, Int.max_value(), Int.max_value() => false
}

// Four pixels by three, with a byte of padding after each row.
const padded: [u8; 15] = [0, 10, 100, 100, 255, 20, 30, 200, 200, 255, 7, 7, 7, 7, 255]

fn sample() -> Bitmap {
  Image { pixels: padded, width: 4, height: 3, stride: 5 }.check()
}

test "shrinking averages whole cells, and skips the padding" {
  expect sample().shrink(2.9).cells == [15, 150]
  expect sample().shrink(0.3).cells == [0, 10, 100, 100, 20, 30, 200, 200, 7, 7, 7, 7]
  expect sample().shrink(99.0).cells == [42]
}

test "a gray is blended from the nearest cells" {
  plane = sample().shrink(1.0)
  expect plane.gray_at(Point { x: 1.5, y: 0.5 }) == 10.0
  expect plane.gray_at(Point { x: 1.0, y: 1.0 }) == 15.0
  expect plane.gray_at(Point { x: 99.0, y: -99.0 }) == 100.0
  expect sample().shrink(2.0).gray_at(Point { x: 2.0, y: 1.0 }) == 82.5
}

test "any point at all has a gray" (x: F64, y: F64) {
  expect 0.0 <= sample().shrink(1.0).gray_at(Point { x, y }) <= 200.0
}

test "a third gray is noticed anywhere but in the padding" {
  var pixels = [u8(9), 9, 1, 200, 9, 2, 9, 200]
  expect Image { pixels, width: 2, height: 3, stride: 3 }.check().has_two_grays()
  pixels[each(0, 1, 4, 6)] = 0
  expect not Image { pixels, width: 2, height: 3, stride: 3 }.check().has_two_grays()
}
