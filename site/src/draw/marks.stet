// Marks on the sand that show what the ants are doing and thinking.
import math { tau }
import shading { Quad, Rgb, Rgba, Vec2, fract, saturate, smoothstep, vec2, white }
import ../ground/field
import ./light { Shot }

// - `display` is the ring that a pair circles in, with each half in one ant's color.
// - `waiting` is a dial around an ant, which fills as she waits.
// - `streak` trails behind an ant who's running.
// - `alarm` spreads from a nest when a runner arrives.
// - `spotlight` turns around the ant that the viewer is following.
pub type Kind = display | waiting | streak | alarm | spotlight

// The ring around a followed ant is this far from her. The page leaves room for it by this too.
pub const spotlight_radius: F32 = 2.7

// `facing` is a unit vector. `amount` runs from 0 to 1, and is how far along the thing is.
pub data Mark {
  kind: Kind,
  at: Vec2,
  facing: Vec2,
  amount: F32,
  color: Rgb,
  other_color: Rgb = white,
}

table radius_of(kind: Kind) -> F32 {
  :display   => 2.5
  :waiting   => 1.7
  :streak    => 6.5
  :alarm     => 17
  :spotlight => spotlight_radius + 0.5
}

pub fn Mark.quad(self) -> Quad { Quad.square(@at, radius_of(@kind)) }

pub fn Mark.color_at(self, place: Vec2, shot: Shot) -> Rgba {
  offset = place - @at
  match @kind {
    :display => @display_ring(offset, shot)
    :waiting => @dial(offset, shot)
    :streak => @streak(offset, shot)
    :alarm => @ripple(offset, shot)
    :spotlight => @spotlight(offset, shot)
  }
}

fn Mark.display_ring(self, offset: Vec2, shot: Shot) -> Rgba {
  beyond = offset.length() - 2.0 * (0.6 + 0.4 * @amount)
  rim = if offset.dot(@facing) > 0 { @color } else { @other_color }
  on_rim = shot.coverage(-beyond - 0.06)
  white.mix(rim, on_rim).with_alpha(shot.coverage(beyond - 0.08) * (0.82 + on_rim * 0.15) * @amount)
}

// The dial starts at the top, and fills clockwise.
fn Mark.dial(self, offset: Vec2, shot: Shot) -> Rgba {
  around = fract(offset.x.atan2(-offset.y) / tau)
  on_ring = shot.coverage((offset.length() - 1.35).abs() - 0.1)
  @color.with_alpha(on_ring * if around < @amount { 0.9 } else { 0 })
}

fn Mark.streak(self, offset: Vec2, shot: Shot) -> Rgba {
  behind = saturate(-offset.dot(@facing) / 6)
  outside = field.distance(offset, @facing * (-6 * behind)) - 0.55 * (1 - behind)
  @color.with_alpha(shot.coverage(outside) * (1 - behind) * 0.9)
}

fn Mark.ripple(self, offset: Vec2, shot: Shot) -> Rgba {
  front = 3 + 13 * @amount.sqrt()
  strength =
    smoothstep(front - 2.5, front, offset.length()).powi(3) * shot.coverage(offset.length() - front)
  @color.with_alpha(strength * (1 - @amount) * 0.7)
}

fn Mark.spotlight(self, offset: Vec2, shot: Shot) -> Rgba {
  dash = smoothstep(-0.6, -0.4, (offset.x.atan2(offset.y) * 4 + shot.seconds * 3).sin())
  @color.with_alpha(shot.coverage((offset.length() - spotlight_radius).abs() - 0.11) * dash)
}
