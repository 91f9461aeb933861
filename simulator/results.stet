// What the library makes of a simulated sheet.

import ./form { Form }
import ./paper { Paper }
import ./scanner { Scan, Scanner }
import /bubbles { Summary }
import /src/output { Answer, Region, Review, answered, blank, doubtful, multiple }
import /src/template { Kind }

pub data Results { answers: List<Answer>, review: List<Review>, summary: Summary }

pub fn Results.read(paper: Paper, scanner: Scanner) -> Results {
  Results.of_scan(paper.form, scanner.scan(paper))
}

pub fn Results.of_scan(layout: Form, scan: Scan) -> Results {
  count = layout.rows.size
  nowhere = Region { left: 0, top: 0, right: 0, bottom: 0 }
  var answers = List.filled(count, Answer { status: 0, choices: 0 })
  var review = List.filled(count, Review { question: 0, reason: 0, suspects: 0, region: nowhere })
  template = layout.template(layout.questions())
  summary = bubbles.read_sheet(template, scan.image(), edit answers, edit review)
  review.truncate(summary.review_count)
  Results { answers, review, summary }
}

// Whether the question is answered with just this choice, or is up for review with it as a suspect.
pub fn Results.keeps(self, question: Int, choice: Int) -> Bool {
  bit = u64(1) << choice
  @answers[question].choices == bit
    or @review.any(item => item.question == question and item.suspects & bit != 0)
}

// Whether what the caller gets is true to the paper, even if it leaves the question to a person.
pub fn Results.is_faithful(self, question: Int, marks: u64, kind: Kind) -> Bool {
  answer = @answers[question]
  if answer.status == doubtful {
    return @review.any(item => item.question == question and item.suspects & marks == marks)
  }

  if kind == :single_choice and marks.count_ones() > 1 { return answer.status == multiple }
  answer.status == (if marks == 0 { blank } else { answered }) and answer.choices == marks
}

pub fn Results.count(self, status: u8) -> Int { @answers.count(answer => answer.status == status) }
