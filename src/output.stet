// The answer array and the review list that the caller provides.
//
// Their codes are plain bytes and not variants. A variant is tested as it comes in from C, so an
// array that the caller hadn't initialized would abort the program.

import ./decide { Outcome, Reason }
import ./marks { Look, Measure, Writer }
import ./rules
import ./template { Kind, max_choices }

// An answer's status. None is 0, so a zeroed answer that was never filled in has no status.
export const answered: u8 = 1
export const blank: u8 = 2
export const multiple: u8 = 3
export const doubtful: u8 = 4

// Why a question is up for review.
export const illegible: u8 = 1
export const partial_mark: u8 = 2
export const faint_mark: u8 = 3
export const uneven_marks: u8 = 4

pub data Answer {
  // One of answered, blank, multiple and doubtful.
  status: u8,
  // A bit for each chosen bubble, with bit 0 for the first. It's 0 unless the status is answered.
  choices: u64,
}

// A rectangle of the image's pixels. It includes `left` and `top`, but not `right` or `bottom`.
pub data Region { left: Int, top: Int, right: Int, bottom: Int }

pub data Review {
  // The question's index in the template.
  question: Int,
  // One of illegible, partial_mark, faint_mark and uneven_marks.
  reason: u8,
  // A bit for each bubble that isn't plainly empty.
  suspects: u64,
  // Where the question is, to show to a reviewer.
  region: Region,
}

// One question, as it was found on the sheet.
pub data Reading { kind: Kind, bubbles: List<Measure>, looks: List<Look>, region: Region }
  where bubbles.size == looks.size <= max_choices

pub spec fn has_one_status(answer: Answer) -> Bool {
  (answer.status == answered and answer.choices != 0)
    or ([blank, multiple, doubtful].has(answer.status) and answer.choices == 0)
}

// The list names each doubtful question, in order, and no other.
pub spec fn lists_the_doubtful(review: [Review], answers: [Answer]) -> Bool {
  (every at in 1..review.size { review[at - 1].question < review[at].question })
    and (every item in review {
      0 <= item.question < answers.size and answers[item.question].status == doubtful
    })
    and (every question, answer in answers {
      if answer.status == doubtful {
        any item in review { item.question == question }
      }
    })
}

// Returns the length of the review list.
pub fn fill_in(
  readings: [Reading],
  writer: Writer,
  edit answers: [Answer],
  edit review: [Review],
) -> Int {
  require readings.size <= answers.size, readings.size <= review.size

  claim 0 <= result <= readings.size
  claim every at, reading in readings {
    rules.is_right_with_ticks(answers[at], reading.kind, reading.bubbles, reading.looks, writer)
      and rules.takes_a_lone_tick(answers[at], reading.bubbles, reading.looks, writer)
  }

  claim every item in review[..result] {
    0 <= item.question < readings.size
      and rules.explains(item, readings[item.question].bubbles, writer)
      and item.region == readings[item.question].region
  }

  claim every answer in answers[..readings.size] { has_one_status(answer) }
  claim lists_the_doubtful(review[..result], answers[..readings.size])
  claim answers[readings.size..] == (old answers)[readings.size..]
  claim review[result..] == (old review)[result..]

  var count = 0
  for question, reading in readings {
    // The list is right for the questions that are done, and has room for this one.
    invariant count <= question and lists_the_doubtful(review[..count], answers[..question])

    answers[question] = answer_for(reading, writer)
    if outcome_of(reading, writer) is :doubtful(reason, suspects) {
      review[count] = Review { question, reason: code_of(reason), suspects, region: reading.region }
      count += 1
    }
  }

  count
}

fn answer_for(reading: Reading, writer: Writer) -> Answer {
  claim has_one_status(result)
  claim rules.is_right_with_ticks(result, reading.kind, reading.bubbles, reading.looks, writer)
  claim rules.takes_a_lone_tick(result, reading.bubbles, reading.looks, writer)

  match outcome_of(reading, writer) {
    :answered(choices) => Answer { status: answered, choices }
    :blank => Answer { status: blank, choices: 0 }
    :multiple => Answer { status: multiple, choices: 0 }
    :doubtful(_, _) => Answer { status: doubtful, choices: 0 }
  }
}

fn outcome_of(reading: Reading, writer: Writer) -> Outcome {
  outcome = decide.decide(reading.kind, reading.bubbles, writer)
  if outcome is not :doubtful(_, _) { return outcome }

  choices =
    decide.ticked_answer(reading.kind, reading.bubbles, reading.looks, writer) else return outcome
  :answered(choices)
}

table code_of(reason: Reason) -> u8 {
  :illegible    => illegible
  :partial_mark => partial_mark
  :faint_mark   => faint_mark
  :uneven_marks => uneven_marks
}
