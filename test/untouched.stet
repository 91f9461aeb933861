// Scans an untouched sample form with the settings that an office might use. Every question has to
// be blank, or the office would have the whole batch to review.

import /simulator/form
import /simulator/paper { Paper }
import /simulator/results { Results }
import /simulator/scanner { Scanner }
import /src/output { blank }

data Setting { name: Text, dpi: F64, scanner: Scanner }

const settings: List<Setting> = [
  Setting { name: "gray", dpi: 150.0, scanner: Scanner { dots_in_pixel: 1.8 } },
  Setting { name: "brightened", dpi: 150.0, scanner: Scanner { white: 300.0, dots_in_pixel: 1.8 } },
  Setting { name: "black and white", dpi: 300.0, scanner: Scanner { threshold: 128 } },
]

fn main() -> u8 {
  var failed = 0
  for Setting { name, dpi, scanner } in settings {
    // The letters are thin and gray, or bold and black.
    for (ink, letter_line) in [(0.7, 0.25), (0.95, 0.4)] {
      paper = Paper.print(
        form.letter(),
        dpi / 25.4 * scanner.dots_in_pixel,
        ink,
        letter_line: letter_line,
      )
      for seed in 0..12 {
        degrees = F64(seed) / 3.0 - 2.0
        count = Results.read(paper, Scanner { ..scanner, degrees, seed }).count(blank)
        if count < 100 {
          failed += 1
          Console.print("{name}, with ink {ink}, sheet {seed}: only {count} are blank")
        }
      }
    }
  }

  if failed == 0 { 0 } else { 1 }
}
