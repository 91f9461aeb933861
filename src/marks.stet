// Learns how dark one writer's marks are, and judges each bubble against that.

// An amount of pencil, from 0 for bare paper to 1,000 for the sheet's black. That's the corner
// marks, or the darkest fill if it's darker.
pub type Darkness = Int where 0 <= it <= 1000

// What's in a bubble once the form's own print has been subtracted.
pub data Measure {
  // The average over the bubble.
  darkness: Darkness,
  // The average over its darkest tenth. A tick or a dot shows here, though it adds little darkness.
  peak: Darkness,
  // False if the ring is missing or the paper around it is covered, so that the numbers mean
  // little.
  is_legible: Bool = true,
  // True if the bubble's letter couldn't be subtracted, and might be all that's there.
  may_be_print: Bool = false,
  // True if a pencil line runs around the bubble, on its ring or outside it.
  is_circled: Bool = false,
  // True if the ring is missing, so that the bubble may have had any mark.
  is_hidden: Bool = false,
}

pub data Writer {
  // The darkness of the writer's usual mark, or 0 if the sheet has none.
  typical: Darkness,
  // The darkness of their darkest marks, apart from a rare blot.
  darkest: Darkness,
}

pub type Verdict =
  | empty  // It's untouched, or was erased.
  | mark
  | faint    // It's too dark for an erasure, and too light for a mark.
  | partial  // It has a tick, a cross, a dot, a circle or a stray line, or what may be print.
  | illegible

// What a closer look shows, on a form that accepts ticks.
pub type Look =
  | ticked  // It has a clear tick or cross.
  | clean   // It has nothing but its print.
  | other

// Anything lighter than these can be the scanner's noise, or what's left of the print.
const noise_darkness = 60
const noise_peak = 150

// A light tick's peak can be this low where a bold letter hides most of it.
const lightest_stroke = 130

// Any stroke adds this much to its bubble's darkness.
pub const lightest_pencil = 25

// Nothing lighter than this is a mark, and nothing this dark is an erasure, whoever wrote it.
pub const lightest_mark = 200

// A fill this dark is no erasure, even beside a tick in ink.
const plain_fill = 280

// Whether the pencil is spread over the bubble, and not just in a stroke or two.
pub fn Measure.is_filled(self) -> Bool { @darkness * 100 >= @peak * 55 }

// Whether pencil was added, and is all in a line or a spot. An eraser leaves nothing so uneven,
// however hard the writer presses. A printed line that falls badly on the pixels adds no darkness.
fn Measure.is_plain_stroke(self) -> Bool {
  @peak >= lightest_stroke and @darkness >= lightest_pencil and @darkness * 100 < @peak * 45
}

// Returns the darkness of a question's likeliest mark, or none if it has nothing like one.
pub fn darkest_fill(bubbles: [Measure]) -> Darkness? {
  // Beside a hidden bubble, what's too light for a mark is likely an erasure.
  lightest = if bubbles.any(bubble => bubble.is_hidden) { lightest_mark } else { noise_darkness }
  bubbles
    .filter(bubble => bubble.is_legible and bubble.is_filled() and not bubble.may_be_print)
    .map(bubble => bubble.darkness)
    .filter(darkness => darkness >= lightest)
    .max()
}

// Learns from the darkest fill of each question, since an erasure beside a mark says nothing about
// how hard the writer presses.
pub fn Writer.learn(questions: [List<Measure>]) -> Writer {
  fills = questions.filter_map(bubbles => darkest_fill(bubbles)).sorted()
  if fills.is_empty() { return Writer { typical: 0, darkest: 0 } }

  last = fills.size - 1
  Writer { typical: fills[last / 2], darkest: fills[last - fills.size / 20] }
}

// On a sheet with more erasures than marks, the typical fill is an erasure. So a mark has to stand
// comparison with the darkest ones too.
fn Writer.is_dark_enough(self, darkness: Darkness) -> Bool {
  darkness >= lightest_mark and darkness * 100 >= @typical * 60 and darkness * 100 >= @darkest * 45
}

fn Writer.can_ignore(self, bubble: Measure) -> Bool {
  is_light = bubble.darkness < noise_darkness
    or (bubble.darkness < lightest_mark and bubble.darkness * 100 < @typical * 30)

  // A blurred tick can be as light as an erasure, but it isn't as even.
  peak_percent = if bubble.is_filled() { 50 } else { 25 }
  has_no_stroke = bubble.peak < noise_peak or bubble.peak * 100 < @typical * peak_percent
  is_light and has_no_stroke and not bubble.is_plain_stroke()
}

pub fn Writer.judge(self, bubble: Measure) -> Verdict {
  spec darkness = bubble.darkness
  spec peak = bubble.peak

  // The other claims call this function, so these give its limits in NOTES.md's own numbers.
  claim (result == :illegible) == not bubble.is_legible
  claim (result == :mark)
    == (bubble.is_legible
      and not bubble.may_be_print
      and darkness * 100 >= max(peak * 55, 1000 * 20)
      and darkness * 100 >= max(@typical * 60, @darkest * 45))
  claim if result == :empty {
    darkness < 60 or (darkness < 200 and darkness * 100 < @typical * 30)
  }

  claim if result == :empty and peak >= 130 { darkness < 25 or darkness * 100 >= peak * 45 }
  claim if bubble.is_legible and darkness < 60 and peak < 150 and (peak < 130 or darkness < 25) {
    (result == :empty) == not bubble.is_circled
  }

  claim if bubble.is_circled { result is :mark | :partial | :illegible }

  if not bubble.is_legible { return :illegible }
  if @can_ignore(bubble) and not bubble.is_circled { return :empty }
  if bubble.may_be_print or not bubble.is_filled() { return :partial }
  if @is_dark_enough(bubble.darkness) { return :mark }
  if bubble.is_circled { :partial } else { :faint }
}

// Judges a bubble again, in a question that has a clear tick or cross. A sheet with no fills
// doesn't show how hard its writer presses, but that tick does.
pub fn Writer.judge_beside(self, tick: Measure, bubble: Measure, look: Look) -> Verdict {
  spec darkness = bubble.darkness

  // As above, these give its limits in NOTES.md's own numbers.
  claim (result == :mark)
    == if @judge(bubble) == :mark {
      darkness >= 280 or darkness * 100 >= tick.peak * 45
    } else {
      look == :ticked and darkness >= 25 and bubble.is_legible and not bubble.is_circled
    }

  claim if @judge(bubble) == :empty and look != :ticked { result == :empty }
  claim if result == :empty {
    look != :ticked and bubble.is_legible and not bubble.is_circled
  }

  claim if result == :empty and not (look == :clean and bubble.may_be_print) {
    (darkness < 60 or (darkness < 200 and darkness * 100 < max(@typical, tick.peak) * 30))
      and (bubble.peak < 130 or darkness < 25 or darkness * 100 >= bubble.peak * 45)
  }

  verdict = @judge(bubble)
  if verdict == :mark and bubble.darkness < plain_fill and bubble.darkness * 100 < tick.peak * 45 {
    return :faint
  }

  if verdict is :mark | :illegible or bubble.is_circled { return verdict }

  has_pencil = bubble.darkness >= lightest_pencil
  if look == :ticked {
    return if has_pencil { :mark } else { :partial }
  }

  if look == :clean and (bubble.may_be_print or not has_pencil) { return :empty }

  is_even = bubble.is_filled() or bubble.peak < noise_peak
  ticker = Writer { ..self, typical: max(@typical, tick.peak) }
  if is_even and ticker.can_ignore(bubble) { :empty } else { verdict }
}

// Whatever was learned of the writer, a bubble that's ignored is under half as dark as any mark.
pub proof fn marks_stand_out(writer: Writer, marked: Measure, ignored: Measure) {
  require writer.judge(marked) == :mark, writer.judge(ignored) == :empty
  claim ignored.darkness * 2 < marked.darkness
  claim ignored.darkness < 200 <= marked.darkness
}
