import ./marks { Darkness }

const writer = Writer { typical: 600, darkest: 700 }

fn fills(darknesses: [Darkness]) -> List<Measure> {
  darknesses.map(darkness => Measure { darkness, peak: darkness })
}

fn single(darknesses: [Darkness]) -> Outcome { decide(:single_choice, fills(darknesses), writer) }

fn several(darknesses: [Darkness]) -> Outcome {
  decide(:multiple_choice, fills(darknesses), writer)
}

test single {
  [0, 600, 0, 0]     => :answered(0b0010)
  [150, 0, 0, 600]   => :answered(0b1000)
  [0, 0, 0, 0]       => :blank
  [0, 150, 0, 0]     => :blank
  [600, 600, 0, 0]   => :multiple
  [700, 0, 490, 0]   => :multiple
  [700, 0, 489, 0]   => :doubtful(:uneven_marks, 0b0101)
  [700, 700, 400, 0] => :multiple
  [0, 250, 0, 0]     => :doubtful(:faint_mark, 0b0010)
  [600, 250, 0, 150] => :doubtful(:faint_mark, 0b0011)
  [250, 250, 0, 0]   => :doubtful(:faint_mark, 0b0011)
}

test several {
  [600, 0, 400, 150] => :answered(0b0101)
  [0, 150, 0, 0]     => :blank
  [600, 0, 250, 0]   => :doubtful(:faint_mark, 0b0101)
}

test "a stray stroke or a damaged bubble puts even a good mark in doubt" {
  kind = each(Kind.all)
  good = Measure { darkness: 600, peak: 700 }
  tick = Measure { darkness: 100, peak: 700 }
  torn = Measure { darkness: 0, peak: 0, is_legible: false }
  expect decide(kind, [good, tick], writer) == :doubtful(:partial_mark, 0b11)
  expect decide(kind, [good, tick, torn], writer) == :doubtful(:illegible, 0b111)
}

test "the 64th bubble is the top bit" {
  expect single(List.filled(63, Darkness(0)) + [600]) == :answered(1 << 63)
}

test "a tie is never answered, whoever wrote it" (tied: Measure, anyone: Writer) {
  expect decide(:single_choice, [tied, tied], anyone) is not :answered(_)
}

const no_fills = Writer { typical: 0, darkest: 0 }
const a_tick = Measure { darkness: 130, peak: 600 }

// The first bubble has a clear tick, on a sheet with no other fills.
fn beside_tick(kind: Kind, other: Measure, look: Look = :other) -> u64? {
  ticked_answer(kind, [a_tick, other], [:ticked, look], Writer.learn([[a_tick, other]]))
}

test "a tick answers its question beside an erasure, or a trace of print" {
  kind = each(Kind.all)
  expect beside_tick(kind, Measure { darkness: 0, peak: 40 }) == 0b01
  expect beside_tick(kind, Measure { darkness: 150, peak: 200 }) == 0b01
  expect beside_tick(kind, Measure { darkness: 5, peak: 180 }, :clean) == 0b01
}

test "a tick doesn't answer its question beside anything doubtful" {
  doubt = each(
    Measure { darkness: 40, peak: 200 },
    Measure { darkness: 190, peak: 220 },
    Measure { darkness: 240, peak: 280 },
    Measure { darkness: 0, peak: 0, is_circled: true },
    Measure { darkness: 0, peak: 0, is_legible: false },
  )
  expect beside_tick(each(Kind.all), doubt, each(Look.other, Look.clean)) is none
}

test "a dark tick doesn't make a light stroke beside it an erasure" {
  bubbles = [Measure { darkness: 300, peak: 830 }, Measure { darkness: 0, peak: 186 }]
  expect ticked_answer(each(Kind.all), bubbles, [:ticked, :other], no_fills) is none
}

test "a second mark beside a tick counts, but only in a multiple-choice question" {
  (other, look) = each((a_tick, Look.ticked), (Measure { darkness: 300, peak: 350 }, Look.other))
  expect beside_tick(:multiple_choice, other, look) == 0b11
  expect beside_tick(:single_choice, other, look) is none
}

test "a tick that's circled or illegible is no answer" {
  tick = each(Measure { ..a_tick, is_circled: true }, Measure { ..a_tick, is_legible: false })
  expect ticked_answer(each(Kind.all), [tick], [:ticked], no_fills) is none
}
