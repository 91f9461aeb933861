// A scanner with a real one's faults. It shares none of the library's fitting code.

import math { pi }
import random
import ./paper { Paper }
import /src/geometry { Point }
import /src/image { Image }

pub data Scanner {
  // How far the sheet is turned, clockwise.
  degrees: F64 = 0.0,
  // How much wider the bottom of the page looks than its middle, as a share.
  keystone: F64 = 0.0,
  // How much too long the page looks, as a share.
  stretch: F64 = 0.0,
  // How many millimeters the middle of the page slips, sideways and down, in an uneven feed.
  bow: Point = Point { x: 0.0, y: 0.0 },
  is_mirrored: Bool = false,
  // The paper's gray. Above 255 it's clipped, as when the brightness is turned up.
  white: F64 = 240.0,
  black: F64 = 20.0,
  // The gray around the paper, and its width in millimeters.
  lid: F64 = 250.0,
  border: F64 = 4.0,
  // How much dimmer the lamp is on the right, as a share.
  shading: F64 = 0.0,
  // How many of the paper's dots there are across a pixel. With more than one, a pixel sees only
  // its own middle, so edges are sharp and ragged.
  dots_in_pixel: F64 = 1.0,
  // How many times each pixel is mixed with its neighbors.
  blur: Int = 0,
  // The standard deviation of a pixel's gray.
  noise: F64 = 2.0,
  // For a scan in black and white, the darkest gray that comes out white.
  threshold: u8? = none,
  seed: Int = 1,
}

pub data Scan { pixels: List<u8>, width: Int, height: Int }

pub fn Scan.image(self) -> Image {
  Image { pixels: @pixels, width: @width, height: @height, stride: @width }
}

fn Scanner.pixels_per_mm(self, paper: Paper) -> F64 { paper.dots_per_mm / @dots_in_pixel }

pub fn Scanner.scan(self, paper: Paper) -> Scan {
  (sin, cos) = (@degrees.to_radians().sin().abs(), @degrees.to_radians().cos().abs())
  (page_width, page_height) = (paper.form.width, paper.form.height)
  width = (
    (page_width * cos + page_height * sin + 2.0 * @border) * @pixels_per_mm(paper)
  ).to_int_clamped()
  height = (
    (page_width * sin + page_height * cos + 2.0 * @border) * @pixels_per_mm(paper)
  ).to_int_clamped()

  var scan = Scan { pixels: [], width, height }, grays = List<F64>()
  for y in 0..height {
    for x in 0..width {
      seen = @page_point(paper, scan, Point { x: F64(x) + 0.5, y: F64(y) + 0.5 })
      gray = paper.light_at(seen).map(light => @black + (@white - @black) * light) else @lid
      grays.push(gray * (1.0 - @shading * F64(x) / F64(width)))
    }
  }

  for _ in 0..@blur { grays = smeared(smeared(grays, 1), width) }

  var rng = random.new(@seed)
  scan.pixels = grays.map(gray => u8((gray + @noise * rng.normal()).round().to_int_clamped(0, 255)))
  if @threshold is some(threshold) {
    for edit gray in scan.pixels {
      gray = if gray < threshold { 0 } else { 255 }
    }
  }

  scan
}

// Mixes each gray with the ones that are `step` before and after it.
fn smeared(grays: [F64], step: Int) -> List<F64> {
  List.filled_by(grays.size, at => {
    gray = grays[at]
    (2.0 * gray + (grays.get(at - step) else gray) + (grays.get(at + step) else gray)) / 4.0
  })
}

// Returns the point of the page that a point of the scan shows.
pub fn Scanner.page_point(self, paper: Paper, scan: Scan, pixel: Point) -> Point {
  middle = Point { x: F64(scan.width) / 2.0, y: F64(scan.height) / 2.0 }
  offset = pixel.minus(middle).scaled(1.0 / @pixels_per_mm(paper))
  (sin, cos) = (@degrees.to_radians().sin(), @degrees.to_radians().cos())
  across = (offset.x * cos + offset.y * sin) * if @is_mirrored { -1.0 } else { 1.0 }
  down = (offset.y * cos - offset.x * sin) / (1.0 + @stretch)

  share = down / paper.form.height
  flat = Point { x: across, y: down }.scaled(1.0 / (1.0 + 2.0 * @keystone * share))
  flat.minus(@bow.scaled((pi * share).cos()))
    .plus(Point { x: paper.form.width / 2.0, y: paper.form.height / 2.0 })
}
