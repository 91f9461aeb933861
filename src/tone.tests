import /simulator/form
import /simulator/paper { Paper }
import /simulator/scanner { Scanner }

fn tone_of(scanner: Scanner) -> Tone {
  paper = Paper.print(form.card(), 6.0, 0.9)
  scan = scanner.scan(paper)
  sheet = registration.register(paper.form.template(paper.form.questions()), scan.image().check())
  Tone.of(scan.image().check(), sheet)
}

test tone_of {
  Scanner {}                         => :gray
  Scanner { noise: 0.0, lid: 255.0 } => :gray
  Scanner { white: 300.0 }           => :brightened
  Scanner { threshold: 128 }         => :black_and_white
}
