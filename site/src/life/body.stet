// Where an ant is, and how she moves. Her duty is on the roster, and her errand is how she's going
// about it.
import shading { Vec2, clamp, direction }
import ../ground/field
import ../ground/steps { end_of_step }
import ../ground/stones { Stones }
import ../rules/colony { Colony }
import ../rules/tally { ticks_per_second }
import ./corners { Haunt }

pub const tick_seconds: F32 = 1.0 / F32(ticks_per_second)

// Speeds are in units a second.
pub const amble: F32 = 2.5
pub const stroll: F32 = 4
pub const trot: F32 = stroll * 1.3
pub const march: F32 = 6.5
pub const dash: F32 = 10

const turn_per_tick: F32 = 0.26

// A contestant's place at a tournament. `spot` is where she's milling to, as (toward home,
// sideways) from its middle, in units of the crowd's radius. She `is_ready` once she has reached
// her ranks.
pub data Post {
  tournament: Int,
  spot: Vec2,
  is_ready: Bool = false,
  display_left: F32 = 0,
  has_run_for_help: Bool = false,
}

// An ant who's carrying a drop remembers the `pile` that it came from, unless she has been called
// since. To `turn_in` is to walk home to sleep.
pub type Errand =
  | roam
  | fetch(pile: Int)
  | carry_home(pile: Int?)
  | scout(rival: Colony)
  | turn_in(pile: Int?)
  | sleep
  | contend(Post)
  | run_for_help(Post)
  | retreat(Post)

// `before` is where she was a tick ago. `heading` is a unit vector, and `stride` is how far she has
// walked, which sets the swing of her legs. `stilts` is how tall she stands, from 0 to 1. She
// `is_hidden` while a stone stands between her and the middle of her tournament. `hatched_at` is a
// tick, and a founder has none. Her `haunt` tells whether she's stuck.
pub data Body {
  at: Vec2,
  before: Vec2,
  heading: Vec2,
  stride: F32 = 0,
  stilts: F32 = 0,
  errand: Errand = :roam,
  is_hidden: Bool = false,
  hatched_at: Size? = none,
  haunt: Haunt,
}

pub fn Body.tournament(self) -> Int? {
  if @errand is :contend(post) { post.tournament } else { none }
}

// A sleeper's body waits at her nest, where nothing can see it or touch it.
pub fn Body.is_below(self) -> Bool { @errand is :sleep }

pub fn Body.new(at: Vec2, heading: Vec2) -> Body {
  Body { at, before: at, heading, haunt: Haunt(at) }
}

pub fn Body.place_at(self, blend: F32) -> Vec2 { @before.mix(@at, blend) }

// She turns toward the way that she wants to go, and slows down for a sharp turn.
pub fn Body.walk(edit self, way: Vec2, speed: F32, stones: Stones) {
  @turn_toward(way)
  pace = speed * tick_seconds * clamp(0.4 + 0.6 * @heading.dot(way.normalize_or_zero()), 0.1, 1)
  @shift(@heading * pace, stones)
}

pub fn Body.turn_toward(edit self, way: Vec2) {
  angle = @heading.cross(way).atan2(@heading.dot(way))
  @heading =
    @heading.rotate(direction(clamp(angle, -turn_per_tick, turn_per_tick))).normalize_or_zero()
}

pub fn Body.shift(edit self, step: Vec2, stones: Stones) {
  place = end_of_step(@at, @at + step, stones)

  // The stride starts over now and then, so that an F32 can always tell one step from the next.
  @stride = (@stride + field.distance(@at, place)).floor_mod(1000)
  @at = place
}
