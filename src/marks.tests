fn fill(darkness: Darkness) -> Measure { Measure { darkness, peak: darkness } }

fn steady(darkness: Darkness) -> Writer { Writer { typical: darkness, darkest: darkness } }

// Learns from a sheet with one bubble for each question.
fn writer_of(fills: [Darkness]) -> Writer {
  Writer.learn(fills.map(darkness => List.filled(1, fill(darkness))))
}

test "a writer is learned from each question's darkest fill" {
  tick = Measure { darkness: 300, peak: 900 }
  blot = Measure { ..fill(1000), is_legible: false }
  questions: List<List<Measure>> = [
    [fill(150), fill(600)],
    [fill(700), fill(0)],
    [fill(650), fill(140)],
    [tick, fill(20)],
    [blot, fill(0)],
  ]
  expect Writer.learn(questions) == Writer { typical: 650, darkest: 700 }
}

test "a sheet with no marks teaches nothing" {
  expect writer_of([]) == steady(0)
  expect writer_of([0, 30, 59]) == steady(0)
}

test "the same gray is a light writer's mark, and doubtful from a heavy one" {
  expect steady(280).judge(fill(260)) == :mark
  expect steady(800).judge(fill(260)) == :faint
}

test "the same gray is a heavy writer's erasure, and doubtful from a light one" {
  expect steady(800).judge(fill(170)) == :empty
  expect steady(280).judge(fill(170)) == :faint
}

test "each limit falls where it should" {
  expect steady(500).judge(fill(149)) == :empty
  expect steady(500).judge(fill(150)) == :faint
  expect steady(500).judge(fill(299)) == :faint
  expect steady(500).judge(fill(300)) == :mark
  expect steady(0).judge(fill(59)) == :empty
  expect steady(0).judge(fill(60)) == :faint
}

test "a tick, a dot and a missing ring are neither marks nor erasures" {
  expect steady(600).judge(Measure { darkness: 400, peak: 900 }) == :partial
  expect steady(600).judge(Measure { darkness: 40, peak: 400 }) == :partial
  expect steady(600).judge(Measure { ..fill(0), is_legible: false }) == :illegible
}

test "a sheet of nothing but erasures has no marks" {
  expect writer_of([150, 160, 170]).judge(fill(170)) == :faint
}

test "erasures don't become marks by outnumbering them" {
  expect writer_of([220, 220, 220, 220, 700]).judge(fill(220)) == :faint
}

test "one blot doesn't put a light writer's whole sheet in doubt" {
  expect writer_of(List.filled(30, Darkness(300)) + [1000]).judge(fill(300)) == :mark
}

test "a blurred tick isn't a heavy writer's erasure" {
  expect steady(800).judge(Measure { darkness: 110, peak: 280 }) == :partial
  expect steady(800).judge(Measure { darkness: 180, peak: 280 }) == :empty
}

test "what may be print is no mark, and teaches nothing about the writer" {
  symbol = Measure { ..fill(600), may_be_print: true }
  expect steady(600).judge(symbol) == :partial
  expect darkest_fill([symbol]) is none
}

test "a light stroke is never ignored, however hard the writer presses" (anyone: Writer) {
  expect anyone.judge(Measure { darkness: 25, peak: 130 }) == :partial
  expect anyone.judge(Measure { darkness: 77, peak: 200 }) == :partial
}

test "a heavy writer's uneven erasure and a trace of print are still ignored" {
  expect steady(840).judge(Measure { darkness: 90, peak: 200 }) == :empty
  expect steady(840).judge(Measure { darkness: 24, peak: 200 }) == :empty
  expect steady(840).judge(Measure { darkness: 40, peak: 129 }) == :empty
}

test "a circle is a partial mark, unless its bubble is properly filled" {
  verdicts = [0, 100, 250, 600].map(darkness => steady(600)
    .judge(Measure { ..fill(darkness), is_circled: true }))
  expect verdicts == [:partial, :partial, :partial, :mark]
}
