// What the viewer can do to a world.
import shading { Vec2 }
import ./ground/chance { between }
import ./ground/field
import ./ground/gaps
import ./ground/layout { nest_yard }
import ./ground/margins
import ./ground/shoves { keeps_its_side, shove }
import ./ground/stones { Stone, Stones, least_radius, most_radius, most_stones }
import ./life/contest
import ./life/food
import ./rules/colony { Colony }
import ./world { World }

const drops_in_a_handful = 70

// A touch may be this far off the field, and this far from the stone that it lifts.
const overhang: F32 = 2
const lifting_reach: F32 = 0.5

// A drag touches the sand at least this often.
const drag_step: F32 = 1

// No stone is laid this near another. So a drag lays the next within `wall_reach` of the last one's
// rim, and even the smallest stone overlaps it from there.
const stone_spacing: F32 = 1
const wall_reach: F32 = stone_spacing + drag_step
expect wall_reach < least_radius

pub type Touch = drop_food(Vec2) | place_stone(Vec2) | lift_stone(Vec2)

pub table Refusal | message: Str {
  too_much_food   | "There's enough nectar out already."
  too_many_stones | "You're out of stones. Lift some first."
  too_near_nest   | "A stone can't go that close to a nest."
  no_room         | "A stone there would leave an ant or some nectar no room."
  outside         | "That's beyond the ants' range."
}

// Where a drag touches the sand, less than a step apart.
pub fn places_along(from: Vec2, to: Vec2) -> List<Vec2> {
  steps = (field.distance(from, to) / drag_step).to_int_clamped() + 1
  List.filled_by(steps + 1, k => from.mix(to, F32(k) / F32(steps)))
}

// Returns why not, if it can't be done.
pub fn apply(edit world: World, touch: Touch) -> Refusal? {
  // No touch removes an ant, or changes her duty, her errand, her load or her tally.
  claim world.roster.ants == old world.roster.ants and world.bodies.size == old world.bodies.size
  claim every id, body in old world.bodies { identical(world.bodies[id].errand, body.errand) }

  // No stone puts an ant or a pile on the other side of a wall.
  claim every id, was in old world.bodies {
    keeps_its_side(was.at, world.bodies[id].at, old world.stones)
  }

  claim if touch is not :drop_food(_) {
    every id, was in old world.piles {
      world.piles.get(id) is some(now) and keeps_its_side(was.at, now.at, old world.stones)
    }
  }

  // A touch that's refused has at most drawn a random number.
  claim if result is not none { identical(world, World { ..old world, rng: world.rng }) }

  // No sand changes hands, and the surveys that borders and bands are drawn from stay as they are.
  claim every place: Vec2 {
    world.territory.holder_at(place) == (old world.territory).holder_at(place)
  }

  claim identical(world.territory.survey(), old world.territory.survey())
  claim identical(world.history, old world.history)

  // The only food that a touch brings is the handful that's dropped.
  spec was = old world.roster.stores
  claim if touch is :drop_food(_) and result is none {
    world.roster.stores.supplied == was.supplied + drops_in_a_handful
      and world.roster.stores.pots == was.pots
  } else {
    identical(world.roster.stores, was)
  }

  match touch {
    :drop_food(place) | :place_stone(place) if field.keep_inside(place, -overhang) != place =>
      Refusal.outside
    :drop_food(place) => if food.drop(edit world, place, drops_in_a_handful) {
      none
    } else {
      Refusal.too_much_food
    }
    :place_stone(place) => place_stone(edit world, place)
    :lift_stone(place) if world.stones.any_stone_within(place, lifting_reach) => rearrange(
      edit world,
      world.stones.all.filter(stone => not stone.is_within(place, lifting_reach)),
    )
    :lift_stone(_) => none
  }
}

// Nothing is put on or right beside another stone, so a drag lays a wall of stones that just
// overlap. But a gap is always filled, so that the wall joins whatever it meets.
fn place_stone(edit world: World, place: Vec2) -> Refusal? {
  is_beside_a_stone = world.stones.any_stone_within(place, stone_spacing)
  if is_beside_a_stone and not gaps.is_in_a_gap(place, world.stones.all, wall_reach) { return none }
  if world.stones.all.size >= most_stones { return Refusal.too_many_stones }

  stone = Stone { at: place, radius: between(edit world.rng, least_radius, most_radius) }
  if Colony.all.any(colony => stone.is_within(world.territory.nest(colony), nest_yard)) {
    return Refusal.too_near_nest
  }

  rearrange(edit world, world.stones.all + [stone])
}

// Whatever a stone lands on is moved aside, unharmed. Nothing changes unless there's room for all.
fn rearrange(edit world: World, take all: List<Stone>) -> Refusal? {
  claim every id, was in old world.bodies {
    keeps_its_side(was.at, world.bodies[id].at, old world.stones)
  }

  claim every id, was in old world.piles {
    world.piles.get(id) is some(now) and keeps_its_side(was.at, now.at, old world.stones)
  }

  stones = Stones(all)
  var bodies = world.bodies, piles = world.piles
  for done, edit body in bodies {
    invariant every id, was in world.bodies {
      if id < done {
        keeps_its_side(was.at, bodies[id].at, world.stones)
      } else {
        identical(bodies[id], was)
      }
    }

    if not stones.any_obstacle_within(body.at, margins.squeeze) { continue }
    body.at = shove(body.at, stones, world.stones) else return Refusal.no_room
    body.before = body.at
  }

  for _, edit pile in piles {
    if not pile.make_way(stones, world.stones) { return Refusal.no_room }
  }

  (world.bodies, world.piles) = (bodies, piles)
  former = replace(edit world.stones, stones)
  world.territory.reroute(world.stones)
  for _, edit held in world.tournaments { held.make_way(world.stones, former, world.territory) }
  contest.mark_the_hidden(edit world)
  none
}
