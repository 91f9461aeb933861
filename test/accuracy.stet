// Reads random full-size sheets, and compares each answer with what was drawn. Ordinary scans have
// to be read with few doubts. Harsh ones may be refused or doubted, but never read wrongly.
// An argument sets the number of sheets of each kind.

import random { Rng }
import /bubbles
import /simulator/conditions { Conditions, between, harsh, ordinary, random_scanner }
import /simulator/form
import /simulator/paper { Paper }
import /src/output { Answer, Region, Review, answered, blank, doubtful, multiple }

type Tally { refused: Int = 0, right: Int = 0, doubted: Int = 0, wrong: Int = 0 }

// Marks one question, and returns what it should be read as.
fn mark(edit paper: Paper, edit rng: Rng, question: Int, pressure: F64) -> Answer {
  choice = rng.below(5)
  other = (choice + 1 + rng.below(4)) % 5
  darkness = pressure * between(edit rng, 0.9, 1.1)
  roll = rng.below(100)
  if roll < 3 {
    paper.tick(question, choice, max(darkness, 0.5))
    return Answer { status: doubtful, choices: 0 }
  }

  if roll < 8 {
    paper.fill(question, choice, darkness)
    paper.fill(question, other, darkness)
    return Answer { status: multiple, choices: 0 }
  }

  if rng.chance(0.15) {
    paper.fill(question, other, pressure * between(edit rng, 0.05, 0.2))
  }

  if roll < 18 { return Answer { status: blank, choices: 0 } }
  paper.fill(question, choice, darkness)
  Answer { status: answered, choices: 1 << choice }
}

fn Tally.add_sheet(edit self, seed: Int, worst: Conditions) {
  var rng = random.new(seed)
  dots_per_mm = between(edit rng, worst.least_dpi, 200.0) / 25.4
  var paper = Paper.print(form.letter(), dots_per_mm, between(edit rng, 0.25, 0.9), seed)
  pressure = between(edit rng, worst.lightest_writer, 0.85)
  drawn = List.filled_by(100, question => mark(edit paper, edit rng, question, pressure))
  scan = random_scanner(edit rng, worst).scan(paper)

  nowhere = Region { left: 0, top: 0, right: 0, bottom: 0 }
  var answers = List.filled(100, Answer { status: 0, choices: 0 })
  var review = List.filled(100, Review { question: 0, reason: 0, suspects: 0, region: nowhere })
  template = paper.form.template(paper.form.questions())
  _ = bubbles.read_sheet(template, scan.image(), edit answers, edit review) catch _ {
    @refused += 1
    return
  }

  for question, answer in answers {
    if answer == drawn[question] {
      @right += 1
    } else if answer.status == doubtful {
      @doubted += 1
    } else {
      @wrong += 1
      Console.print("seed {seed}, question {question}: read {answer}, drew {drawn[question]}")
    }
  }
}

fn run(name: Str, worst: Conditions, sheets: Int) -> Tally {
  var tally = Tally {}
  for seed in 0..sheets { tally.add_sheet(seed, worst) }
  Tally { refused, right, doubted, wrong } = tally
  Console.print("{name}: {refused} sheets refused; {right} right, {doubted} doubted, {wrong} wrong")
  tally
}

fn main() -> u8 {
  sheets = match Env.args() {
    [count] => count.to_int() else panic("the argument is a number of sheets")
    else => 25
  }

  easy = run("ordinary", ordinary, sheets)
  hard = run("harsh", harsh, sheets)
  is_useful = easy.refused == 0 and easy.doubted * 100 <= easy.right and hard.refused < sheets
  if is_useful and easy.wrong == 0 and hard.wrong == 0 { 0 } else { 1 }
}
