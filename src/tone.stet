// Tells how many of the paper's grays a scan has kept. A scanner that cuts off the pale edges of a
// line makes the same print differ more from bubble to bubble.

import ./image { Bitmap }
import ./registration { Registration }

// From bubble to bubble, print may vary by `ink_variation` times its own darkness, and by
// `print_variation` more. Light ticks vary by up to twice that much more. A line may spread by
// `spread` times the darkness around it.
pub table Tone    | ink_variation: F64 | print_variation: F64 | spread: F64 {
  gray            | 0.1                | 0.012                | 0.0
  // The paper is pure white, so there's no noise on it, and a light tick has faded.
  brightened      | 0.2                | 0.009                | 0.0
  // Each edge may be out by a whole pixel, but a tick that shows at all is black.
  black_and_white | 0.2                | 0.02                 | 0.6
}

pub fn Tone.of(image: Bitmap, sheet: Registration) -> Tone {
  if image.has_two_grays() { return :black_and_white }

  sites = sheet.all_sites()
  on_white = sites.count(site => site.gray_around > 254.5)
  if on_white * 2 > sites.size { :brightened } else { :gray }
}
