// Draws forms and scanners at random, for the scripts in test/.

import random { Rng }
import ./form { Form }
import ./scanner { Scanner }
import /src/geometry { Point }

// The worst that each fault may be.
pub data Conditions {
  least_dpi: F64,
  degrees: F64,
  keystone: F64,
  stretch: F64,
  bow: F64,
  black: F64,
  shading: F64,
  blur: Int,
  noise: F64,
  lightest_writer: F64,
}

pub const ordinary = Conditions {
  least_dpi: 100.0,
  degrees: 10.0,
  keystone: 0.02,
  stretch: 0.02,
  bow: 1.5,
  black: 150.0,
  shading: 0.25,
  blur: 1,
  noise: 3.0,
  lightest_writer: 0.3,
}

pub const harsh = Conditions {
  least_dpi: 60.0,
  degrees: 45.0,
  keystone: 0.06,
  stretch: 0.06,
  bow: 8.0,
  black: 215.0,
  shading: 0.5,
  blur: 5,
  noise: 12.0,
  lightest_writer: 0.2,
}

pub fn between(edit rng: Rng, low: F64, high: F64) -> F64 { low + (high - low) * rng.float() }

fn up_to(edit rng: Rng, most: F64) -> F64 { between(edit rng, -most, most) }

pub fn random_scanner(edit rng: Rng, worst: Conditions) -> Scanner {
  Scanner {
    degrees: 90.0 * F64(rng.below(4)) + up_to(edit rng, worst.degrees),
    keystone: up_to(edit rng, worst.keystone),
    stretch: up_to(edit rng, worst.stretch),
    bow: Point { x: up_to(edit rng, worst.bow), y: up_to(edit rng, worst.bow) }.scaled(rng.float()),
    black: between(edit rng, 0.0, worst.black),
    lid: between(edit rng, 0.0, 255.0),
    shading: between(edit rng, 0.0, worst.shading),
    blur: rng.between(0, worst.blur),
    noise: between(edit rng, 0.0, worst.noise),
    seed: rng.below(1_000_000),
  }
}

// Has from 12 to 75 questions of 2 to 5 choices, in circles with or without letters, or in ovals.
pub fn random_form(edit rng: Rng) -> Form {
  (columns, rows) = (rng.between(1, 3), rng.between(12, 25))
  diameter = between(edit rng, 4.2, 5.0)
  lettered = Form {
    ..form.grid(35.0 + 45.0 * F64(columns), 40.0 + 7.0 * F64(rows), columns, rows)
      .with_choices(rng.between(2, 5)),
    bubble_width: diameter,
    bubble_height: diameter,
    kind: if rng.chance(0.3) { :multiple_choice } else { :single_choice },
  }

  bare = lettered.without_letters()
  match rng.below(5) {
    0 => bare
    1 => Form { ..bare, bubble_width: 5.2, bubble_height: 3.6 }
    else => lettered
  }
}
