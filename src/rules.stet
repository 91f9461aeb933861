// What the caller may rely on for one question, given what was measured in its bubbles. These are
// only used in claims, and are written apart from the code that they judge.

import ./decide { has_similar_marks, rivals }
import ./marks { Look, Measure, Verdict, Writer }
import ./output { Answer, Review, answered, blank, doubtful, multiple }
import ./template { Kind }

// Ticks answer a question that would otherwise be doubtful, and change no other.
pub spec fn is_right_with_ticks(
  answer: Answer,
  kind: Kind,
  bubbles: [Measure],
  looks: [Look],
  writer: Writer,
) -> Bool {
  if status_for(kind, bubbles, writer) == doubtful and ticks_agree(kind, bubbles, looks, writer) {
    answer.status == answered
      and are_ticked_choices(answer.choices, bubbles, looks, writer)
      and ticks_do_no_harm(answer.choices, kind, bubbles, looks)
  } else {
    is_right_answer(answer, kind, bubbles, writer) and does_no_harm(answer, kind, bubbles)
  }
}

// There's a tick, and beside it each bubble is empty, or is a mark that the question allows.
pub spec fn ticks_agree(kind: Kind, bubbles: [Measure], looks: [Look], writer: Writer) -> Bool {
  looks.size == bubbles.size
    and looks.find(:ticked) is some(first)
    and every at, bubble in bubbles {
      match writer.judge_beside(bubbles[first], bubble, looks[at]) {
        :empty => true
        :mark => kind == :multiple_choice or at == first
        else => false
      }
    }
}

pub spec fn are_ticked_choices(
  choices: u64,
  bubbles: [Measure],
  looks: [Look],
  writer: Writer,
) -> Bool {
  looks.size == bubbles.size and looks.find(:ticked) is some(first) and every at in 0..64 {
    has_bit(choices, at)
      == (at < bubbles.size
        and writer.judge_beside(bubbles[first], bubbles[at], looks[at]) == :mark)
  }
}

// This holds however the bubbles are judged, and whatever was learned of the writer.
pub spec fn ticks_do_no_harm(choices: u64, kind: Kind, bubbles: [Measure], looks: [Look]) -> Bool {
  looks.size == bubbles.size
    // Nothing is guessed.
    and (every chosen in 0..bubbles.size {
      every other in 0..bubbles.size {
        if kind == :single_choice and has_bit(choices, chosen) and other != chosen {
          not has_bit(choices, other)
        }
      }
    })
    // What's chosen is a fill, or a tick that added pencil and isn't circled.
    and (every at, bubble in bubbles {
      if has_bit(choices, at) {
        bubble.is_legible
          and ((bubble.darkness >= 200
              and bubble.darkness * 100 >= bubble.peak * 55
              and not bubble.may_be_print)
            or (looks[at] == :ticked and bubble.darkness >= 25 and not bubble.is_circled))
      }
    })
    // No tick, circle or damage is passed over. Nor is a mark or a stroke, unless it was found to
    // be a letter that couldn't be subtracted.
    and (every at, bubble in bubbles {
      if not has_bit(choices, at) {
        bubble.is_legible
          and not bubble.is_circled
          and looks[at] != :ticked
          and ((bubble.darkness < 200 and not is_stroke(bubble))
            or (bubble.may_be_print and looks[at] == :clean))
      }
    })
}

// A question is answered with a stroke that was found to be a tick, if its other bubbles are empty.
pub spec fn takes_a_lone_tick(
  answer: Answer,
  bubbles: [Measure],
  looks: [Look],
  writer: Writer,
) -> Bool {
  looks.size == bubbles.size and every chosen, tick in bubbles {
    if looks[chosen] == :ticked
        and writer.judge(tick) is :partial | :faint
        and tick.darkness >= 25
        and not tick.is_circled
        and (every at, bubble in bubbles {
          at == chosen or (looks[at] != :ticked and writer.judge(bubble) == :empty)
        }) {
      answer.status == answered
        and every at in 0..64 { has_bit(answer.choices, at) == (at == chosen) }
    }
  }
}

pub spec fn is_right_answer(
  answer: Answer,
  kind: Kind,
  bubbles: [Measure],
  writer: Writer,
) -> Bool {
  answer.status == status_for(kind, bubbles, writer) and every at in 0..64 {
    has_bit(answer.choices, at)
      == (answer.status == answered and at < bubbles.size and writer.judge(bubbles[at]) == :mark)
  }
}

spec fn status_for(kind: Kind, bubbles: [Measure], writer: Writer) -> u8 {
  if any bubble in bubbles { writer.judge(bubble) is :illegible | :partial | :faint } {
    return doubtful
  }

  mark_count = bubbles.count(bubble => writer.judge(bubble) == :mark)
  if mark_count == 0 { return blank }
  if mark_count == 1 or kind == :multiple_choice { return answered }
  if has_similar_marks(bubbles, writer) { multiple } else { doubtful }
}

// This holds however the bubbles are judged, and whatever was learned of the writer.
pub spec fn does_no_harm(answer: Answer, kind: Kind, bubbles: [Measure]) -> Bool {
  // Nothing is guessed.
  (every chosen, mark in bubbles {
    every other, bubble in bubbles {
      if kind == :single_choice and has_bit(answer.choices, chosen) and other != chosen {
        not rivals(bubble, mark) and not has_bit(answer.choices, other)
      }
    }
  })
    // No mark or stroke is passed over, and nothing light is chosen.
    and (every at, bubble in bubbles {
      if answer.status == answered or answer.status == blank {
        bubble.is_legible
          and has_bit(answer.choices, at) == (bubble.darkness >= 200)
          and not is_stroke(bubble)
      }
    })
    // A circled bubble is never passed over, and is only chosen if it's filled too.
    and (every at, bubble in bubbles {
      if bubble.is_circled and answer.status != doubtful {
        bubble.darkness >= 200
          and bubble.darkness * 100 >= bubble.peak * 55
          and (has_bit(answer.choices, at) or answer.status == multiple)
      }
    })
    // What may be the form's own print is never an answer.
    and (every at, bubble in bubbles {
      if bubble.may_be_print { not has_bit(answer.choices, at) }
    })
}

// The reason is the gravest one that applies, and the suspects are the bubbles that aren't empty.
pub spec fn explains(item: Review, bubbles: [Measure], writer: Writer) -> Bool {
  item.reason == reason_for(bubbles, writer)
    and item.suspects != 0
    and (every at in 0..64 {
      has_bit(item.suspects, at) == (at < bubbles.size and writer.judge(bubbles[at]) != :empty)
    })
    // However they're judged, the reviewer is shown all that could be a mark.
    and (every at, bubble in bubbles {
      if bubble.darkness >= 200 or is_stroke(bubble) or bubble.is_circled or not bubble.is_legible {
        has_bit(item.suspects, at)
      }
    })
}

spec fn reason_for(bubbles: [Measure], writer: Writer) -> u8 {
  if any bubble in bubbles { writer.judge(bubble) == :illegible } { return output.illegible }
  if any bubble in bubbles { writer.judge(bubble) == :partial } { return output.partial_mark }
  if any bubble in bubbles { writer.judge(bubble) == :faint } { return output.faint_mark }
  output.uneven_marks
}

spec fn is_stroke(bubble: Measure) -> Bool {
  bubble.peak >= 130 and bubble.darkness >= 25 and bubble.darkness * 100 < bubble.peak * 45
}
