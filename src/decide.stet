// Decides what a question's bubbles say.

import ./marks { Look, Measure, Verdict, Writer }
import ./rules
import ./template { Kind, max_choices }

pub type Reason = illegible | partial_mark | faint_mark | uneven_marks

// In a set of choices, bit 0 stands for the question's first bubble.
pub type Outcome =
  | answered(u64)
  | blank
  | multiple
  | doubtful(Reason, u64)  // The set has each bubble that isn't plainly empty.

// Something is there, and it's at least half as dark as the other bubble.
pub spec fn rivals(bubble: Measure, other: Measure) -> Bool {
  bubble.darkness * 2 >= other.darkness
}

// Two of the bubbles are marks. One is the darkest of all, and the other is at least 70% as dark.
pub spec fn has_similar_marks(bubbles: [Measure], writer: Writer) -> Bool {
  any first, darkest in bubbles {
    (every bubble in bubbles { bubble.darkness <= darkest.darkness })
      and writer.judge(darkest) == :mark
      and any second, rival in bubbles {
        second != first
          and writer.judge(rival) == :mark
          and rival.darkness * 10 >= darkest.darkness * 7
      }
  }
}

pub fn decide(kind: Kind, bubbles: [Measure], writer: Writer) -> Outcome {
  require bubbles.size <= max_choices

  // An answer has each deliberate mark and nothing else, and leaves no bubble in doubt.
  claim if result is :answered(choices) {
    every at in 0..64 {
      has_bit(choices, at) == (at < bubbles.size and writer.judge(bubbles[at]) == :mark)
    }
  }

  claim (result is :blank) == every bubble in bubbles { writer.judge(bubble) == :empty }
  claim (result is :answered(_))
    == ((every bubble in bubbles { writer.judge(bubble) is :empty | :mark })
      and bubbles.count(bubble => writer.judge(bubble) == :mark) >= 1
      and (kind == :multiple_choice or bubbles.count(bubble => writer.judge(bubble) == :mark) == 1))
  claim if result is :multiple {
    kind == :single_choice and bubbles.count(bubble => writer.judge(bubble) == :mark) >= 2
  }

  claim (result is :multiple)
    == (kind == :single_choice
      and (every bubble in bubbles { writer.judge(bubble) is :empty | :mark })
      and has_similar_marks(bubbles, writer))

  // No guessing. This and the next claim don't depend on how bubbles are judged.
  claim if kind == :single_choice and result is :answered(choices) {
    every chosen in 0..bubbles.size {
      every other in 0..bubbles.size {
        if has_bit(choices, chosen) and other != chosen {
          not rivals(bubbles[other], bubbles[chosen])
        }
      }
    }
  }

  // A bubble that's a fifth as dark as the sheet's black is never passed over, and a lighter one is
  // never chosen.
  claim if result is :blank {
    every bubble in bubbles { bubble.darkness < 200 }
  }

  claim if result is :answered(choices) {
    every at, bubble in bubbles { has_bit(choices, at) == (bubble.darkness >= 200) }
  }

  suspects = nonempty_bubbles(bubbles, writer)
  if has_verdict(bubbles, writer, :illegible) { return :doubtful(:illegible, suspects) }
  if has_verdict(bubbles, writer, :partial) { return :doubtful(:partial_mark, suspects) }
  if has_verdict(bubbles, writer, :faint) { return :doubtful(:faint_mark, suspects) }

  mark_count = bubbles.count(bubble => writer.judge(bubble) == :mark)
  if mark_count == 0 { return :blank }
  if mark_count == 1 or kind == :multiple_choice { return :answered(suspects) }

  // The lighter mark may be one that was badly erased, which only a person can tell.
  if has_clear_leader(bubbles) { :doubtful(:uneven_marks, suspects) } else { :multiple }
}

// Returns the answer to a question that has a tick or a cross, or none if anything's left in doubt.
// Two marks in a single-choice question are, since one may be a crossing out.
pub fn ticked_answer(kind: Kind, bubbles: [Measure], looks: [Look], writer: Writer) -> u64? {
  require bubbles.size == looks.size <= max_choices

  claim (result is not none) == rules.ticks_agree(kind, bubbles, looks, writer)
  claim if result is some(choices) { rules.are_ticked_choices(choices, bubbles, looks, writer) }

  tick = bubbles[try looks.find(:ticked)]
  verdicts = List.filled_by(bubbles.size, at => writer.judge_beside(tick, bubbles[at], looks[at]))
  if not verdicts.all(verdict => verdict is :empty | :mark) { return none }
  if kind == :single_choice and verdicts.count(verdict => verdict == :mark) > 1 { return none }
  marked_bubbles(verdicts)
}

fn marked_bubbles(verdicts: [Verdict]) -> u64 {
  require verdicts.size <= max_choices
  claim every at in 0..64 {
    has_bit(result, at) == (at < verdicts.size and verdicts[at] == :mark)
  }

  var choices: u64 = 0
  for at, verdict in verdicts {
    choices |= if verdict == :mark { u64(1) << at } else { 0 }
  }

  choices
}

fn has_verdict(bubbles: [Measure], writer: Writer, verdict: Verdict) -> Bool {
  bubbles.any(bubble => writer.judge(bubble) == verdict)
}

fn nonempty_bubbles(bubbles: [Measure], writer: Writer) -> u64 {
  require bubbles.size <= max_choices
  claim every at in 0..64 {
    has_bit(result, at) == (at < bubbles.size and writer.judge(bubbles[at]) != :empty)
  }

  var choices: u64 = 0
  for at, bubble in bubbles {
    is_suspect = writer.judge(bubble) != :empty
    choices |= if is_suspect { u64(1) << at } else { 0 }
  }

  choices
}

// Whether the second darkest bubble is under 70% as dark as the darkest.
fn has_clear_leader(bubbles: [Measure]) -> Bool {
  darkest = bubbles.max_by(bubble => bubble.darkness) else return false
  bubbles.count(bubble => bubble.darkness * 100 >= darkest.darkness * 70) == 1
}
