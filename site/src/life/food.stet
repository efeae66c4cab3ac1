// Piles of nectar on the sand, and the honey that the colonies live on.
import shading { Vec2 }
import ../ground/chance { anywhere }
import ../ground/field
import ../ground/layout { nest_yard }
import ../ground/route { Route }
import ../ground/shoves { keeps_its_side, open_sand_near, shove }
import ../ground/stones { Stones }
import ../rules/colony { Colony, colony_count }
import ../world { World }

// The viewer can drop food until this many piles are out, wild ones included.
pub const most_piles = 24

// Windfalls go on until this many of them are within reach, so food that's shut in starves
// nobody, and nor does food that the viewer drops.
const most_wild_piles = 9
const seconds_between_windfalls = 5.5

// A colony eats this share of its honey each second, so a full larder doesn't grow for ever.
const appetite = 0.004

// On top of that, each ant beyond its founding size eats a drop this often.
const seconds_between_meals = 40.0

// A pile's drops are counted in the stores, under the same id. A colony knows of a pile once one of
// its ants has brought some home. It `is_wild` unless the viewer dropped it.
pub data Pile {
  at: Vec2,
  route: Route,
  known_to: [Bool; colony_count] = [false; colony_count],
  dropped_at: Size,
  is_wild: Bool,
  is_route_stale: Bool = false,
}

// Call this when stones have moved. A pile rolls off one at once, but its route can wait. Returns
// false if it has nowhere to go.
pub fn Pile.make_way(edit self, stones: Stones, former: Stones) -> Bool {
  claim keeps_its_side(old @at, @at, former)

  @at = shove(@at, stones, former) else return false
  @is_route_stale = true
  true
}

pub fn Pile.reroute(edit self, stones: Stones) {
  @route = Route(@at, stones, detail: @route.detail)
  @is_route_stale = false
}

// Returns false if there are too many piles already.
pub fn drop(edit world: World, place: Vec2, drops: u16) -> Bool {
  if world.piles.size >= most_piles { return false }
  add_pile(edit world, place, drops)
  true
}

// Food that's dropped on a stone rolls off.
fn add_pile(edit world: World, place: Vec2, drops: u16, is_wild: Bool = false) {
  at = open_sand_near(field.keep_inside(place, 3), world.stones)

  // A handful turns heads only once, so it can't afford to miss an ant because either is in a nook.
  // Wild nectar can wait for the next ant to come by.
  route = Route(at, world.stones, detail: if is_wild { :grid } else { :nooks })
  world.piles[world.roster.drop_food(drops)] = Pile { at, route, dropped_at: world.tick, is_wild }
}

fn is_within_reach(world: World, place: Vec2) -> Bool {
  Colony.all.any(colony => world.territory.can_reach(colony, place))
}

// Nectar falls from the desert's own plants too.
pub fn drop_windfall(edit world: World) {
  place = anywhere(edit world.rng, 10)
  is_in_a_yard =
    Colony.all.any(colony => field.distance(world.territory.nest(colony), place) < 2 * nest_yard)
  if is_in_a_yard or not is_within_reach(world, open_sand_near(place, world.stones)) { return }
  add_pile(edit world, place, u16(world.rng.between(50, 90)), is_wild: true)
}

// When stones are moved, the piles get new routes one at a time, so that the page doesn't stutter.
pub fn refresh_a_route(edit world: World) {
  for _, edit pile in world.piles {
    if not pile.is_route_stale { continue }
    pile.reroute(world.stones)
    return
  }
}

pub fn pass_a_second(edit world: World) {
  claim world.roster.ants == old world.roster.ants and identical(world.bodies, old world.bodies)

  world.piles.retain((id, _) => world.roster.stores.left_in(id) > 0)
  within_reach = world.piles.count((_, pile) => pile.is_wild and is_within_reach(world, pile.at))
  if within_reach < most_wild_piles and world.rng.chance(1.0 / seconds_between_windfalls) {
    drop_windfall(edit world)
  }

  for colony in Colony.all {
    upkeep = F64(world.roster.extra_in(colony)) / seconds_between_meals
    meals = F64(world.roster.stores.honey(colony)) * appetite + upkeep + world.rng.float()
    for _ in 0..meals.to_int_clamped() { _ = world.roster.feed(colony) }
  }
}
