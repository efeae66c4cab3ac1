// Random numbers and places.
import math { tau }
import random { Rng }
import shading { Vec2, direction, mix, sqrt, vec2 }
import ./field

pub fn between(edit rng: Rng, low: F32, high: F32) -> F32 { mix(low, high, F32(rng.float())) }

// A point in a disc around the origin.
pub fn scatter(edit rng: Rng, radius: F32) -> Vec2 {
  direction(between(edit rng, 0, tau)) * (radius * sqrt(between(edit rng, 0, 1)))
}

// A place that's at least `margin` inside the field.
pub fn anywhere(edit rng: Rng, margin: F32) -> Vec2 {
  vec2(
    between(edit rng, margin, field.size.x - margin),
    between(edit rng, margin, field.size.y - margin),
  )
}
