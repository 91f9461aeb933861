// Draws scanners at random, for the scripts in test/.

import random { Rng }
import ./scanner { Scanner }
import /src/geometry { Point }

// The worst that each fault may be.
pub data Conditions {
  least_dpi: F64,
  degrees: F64,
  keystone: F64,
  stretch: F64,
  bow: F64,
  black: F64,
  shading: F64,
  blur: Int,
  noise: F64,
  lightest_writer: F64,
}

pub const ordinary = Conditions {
  least_dpi: 100.0,
  degrees: 10.0,
  keystone: 0.02,
  stretch: 0.02,
  bow: 1.5,
  black: 150.0,
  shading: 0.25,
  blur: 1,
  noise: 3.0,
  lightest_writer: 0.3,
}

pub const harsh = Conditions {
  least_dpi: 60.0,
  degrees: 45.0,
  keystone: 0.06,
  stretch: 0.06,
  bow: 8.0,
  black: 215.0,
  shading: 0.5,
  blur: 5,
  noise: 12.0,
  lightest_writer: 0.2,
}

pub fn between(edit rng: Rng, low: F64, high: F64) -> F64 { low + (high - low) * rng.float() }

fn up_to(edit rng: Rng, most: F64) -> F64 { between(edit rng, -most, most) }

pub fn random_scanner(edit rng: Rng, worst: Conditions) -> Scanner {
  Scanner {
    degrees: 90.0 * F64(rng.below(4)) + up_to(edit rng, worst.degrees),
    keystone: up_to(edit rng, worst.keystone),
    stretch: up_to(edit rng, worst.stretch),
    bow: Point { x: up_to(edit rng, worst.bow), y: up_to(edit rng, worst.bow) }.scaled(rng.float()),
    black: between(edit rng, 0.0, worst.black),
    lid: between(edit rng, 0.0, 255.0),
    shading: between(edit rng, 0.0, worst.shading),
    blur: rng.between(0, worst.blur),
    noise: between(edit rng, 0.0, worst.noise),
    seed: rng.below(1_000_000),
  }
}
