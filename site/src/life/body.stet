// Where an ant is, and how she moves. Her duty is on the roster, and her errand is how she's going
// about it.
import shading { Vec2, clamp, direction }
import ../ground/field
import ../ground/stones { Stones }
import ../rules/tally { ticks_per_second }

pub const tick_seconds: F32 = 1.0 / F32(ticks_per_second)

// Speeds are in units a second.
pub const stroll: F32 = 4
pub const march: F32 = 6.5

const turn_per_tick: F32 = 0.26

pub type Errand = roam | fetch(pile: Int) | carry_home(pile: Int?)

// `before` is where she was a tick ago. `heading` is a unit vector, and `stride` is how far she has
// walked, which sets the swing of her legs.
pub data Body { at: Vec2, before: Vec2, heading: Vec2, stride: F32 = 0, errand: Errand = :roam }

pub fn Body.new(at: Vec2, heading: Vec2) -> Body { Body { at, before: at, heading } }

// She turns toward the way that she wants to go, and slows down for a sharp turn.
pub fn Body.walk(edit self, way: Vec2, speed: F32, stones: Stones) {
  @turn_toward(way)
  pace = speed * tick_seconds * clamp(0.4 + 0.6 * @heading.dot(way.normalize_or_zero()), 0.1, 1)
  @shift(@heading * pace, stones)
}

pub fn Body.turn_toward(edit self, way: Vec2) {
  angle = @heading.cross(way).atan2(@heading.dot(way))
  @heading =
    @heading.rotate(direction(clamp(angle, -turn_per_tick, turn_per_tick))).normalize_or_zero()
}

pub fn Body.shift(edit self, step: Vec2, stones: Stones) {
  place = stones.walk(@at, @at + step)

  // The stride starts over now and then, so that an F32 can always tell one step from the next.
  @stride = (@stride + field.distance(@at, place)).floor_mod(1000)
  @at = place
}
