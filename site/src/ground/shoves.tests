// Where the ants and the food go that a stone lands on.
import math { tau }
import random { Rng }
import shading { direction, vec2 }
import ../hand
import ../portrait { Portrait }
import ../testing/play { drop_at, run_for }
import ../testing/scenes { ant_at, duel, first_desert, showdown }
import ../testing/walls { drag_wall, ring_around, wall_at }
import ../world { World }
import ./chance { between, scatter }
import ./stones { Stone }

// An Indigo ant stands here in the first desert.
const spot: Vec2 = vec2(97.6, 73.7)

test "an ant whom a stone lands on stays on her side of a wall, even if there's a way around" {
  var world = first_desert()
  (id, end) = (ant_at(world, spot), each(99, 90))
  drag_wall(edit world, [vec2(100, 1), vec2(100, F32(end))])
  expect hand.apply(edit world, :place_stone(vec2(95, 72))) is none

  at = world.bodies[id].at
  expect at.x < 100 and field.distance(at, spot) < 7 and not world.stones.any_stone_within(at, 0.5)
  expect (Portrait.of(world, id).activity.words == "Cut off from her nest") == (end == 99)
}

test "a wall that's dragged beside another throws no ant across it" {
  set_time_limit(2m)
  var world = first_desert()
  (first, second) = each((44, 50), (98, 93))
  drag_wall(edit world, [vec2(F32(first), 1), vec2(F32(first), 99)])
  before = copy world.bodies
  drag_wall(edit world, [vec2(F32(second), 1), vec2(F32(second), 99)])
  for id, body in world.bodies {
    expect (body.at.x < F32(first)) == (before[id].at.x < F32(first))
    expect not world.stones.any_stone_within(body.at, 0)
  }
}

test "nor does it throw a pile across" {
  var world = first_desert()
  drag_wall(edit world, [vec2(98, 1), vec2(98, 99)])
  id = drop_at(edit world, vec2(101, 32))
  expect world.piles.get(id)?.at.x.is_near(102, 1.5) == true
  drag_wall(edit world, [vec2(103, 24), vec2(103, 40)])

  pile = world.piles.get(id) else panic("the pile is gone")
  expect pile.at.x > 98 and not world.stones.any_stone_within(pile.at, 0.5)
  expect world.roster.stores.left_in(id) == 70
}

test "a stone that would leave a penned ant no sand is refused, and she walks out of a gap" {
  var world = first_desert()
  id = ant_at(world, spot)
  drag_wall(edit world, ring_around(spot, 5, 24))
  before = copy world
  expect hand.apply(edit world, :place_stone(spot))?.message
    == "A stone there would leave an ant or some nectar no room."
  expect world.stones.all == before.stones.all and world.bodies == before.bodies

  expect hand.apply(edit world, :lift_stone(spot + vec2(5, 0))) is none
  var has_left = false
  for _ in 0..30 {
    run_for(edit world, 1)
    if field.distance(world.bodies[id].at, spot) > 8 { has_left = true }
  }

  expect has_left
}

test "so is one that would leave a penned pile no sand, though no ant is in the pen" {
  var world = first_desert()
  middle = vec2(60, 85)
  pile = drop_at(edit world, middle)
  drag_wall(edit world, ring_around(middle, 5, 24))
  expect world.bodies.all(body => field.distance(body.at, middle) > 5)

  expect hand.apply(edit world, :place_stone(middle))?.message
    == "A stone there would leave an ant or some nectar no room."
  expect world.piles[pile].at == middle and world.roster.stores.left_in(pile) == 70
}

// Which side of the line from `start` to `end` a place is on.
fn is_left_of(place: Vec2, start: Vec2, end: Vec2) -> Bool {
  (end - start).cross(place - start) < 0
}

// A wall runs from the middle of each stone to the middle of any that's less than a unit from it.
fn is_wall_between(from: Vec2, to: Vec2, stones: [Stone]) -> Bool {
  stones.any(a => stones.any(b => {
    field.distance(a.at, b.at) < a.radius + b.radius + 1
      and is_left_of(from, a.at, b.at) != is_left_of(to, a.at, b.at)
      and is_left_of(a.at, from, to) != is_left_of(b.at, from, to)
  }))
}

fn ants_and_piles(world: World) -> List<Vec2> {
  world.bodies.map(body => body.at) + world.piles.map((_, pile) => pile.at)
}

// Whether there's sand in plain sight that even the largest stone would leave well clear.
fn can_step_clear(world: World, from: Vec2, stone_at: Vec2) -> Bool {
  places = List.filled_by(64 * 9, k => from + direction(F32(k / 9) * tau / 64) * F32(k % 9))
  places.any(place => {
    field.keep_inside(place, 2) == place
      and field.distance(place, stone_at) > 5.5
      and not world.stones.any_stone_within(place, 2)
      and not world.stones.hide(from, place)
  })
}

fn lay_and_check(edit world: World, place: Vec2) {
  (stones, before) = (copy world.stones.all, ants_and_piles(world))
  refusal = hand.apply(edit world, :place_stone(place))
  after = ants_and_piles(world)
  expect after.size == before.size
  for k, from in before {
    if after[k] == from { continue }
    expect world.stones.any_obstacle_within(from, 0.5)
      and not world.stones.any_stone_within(after[k], 0.5)
    expect field.keep_inside(after[k], 1) == after[k]
    expect field.distance(from, after[k]) <= 10 and not is_wall_between(from, after[k], stones)
  }

  expect after.all(at => not world.stones.any_stone_within(at, 0))
  if refusal is none or refusal == hand.Refusal.outside { return }
  expect after == before and world.stones.all == stones
  expect before.any(at => field.distance(at, place) < 5.5 and not can_step_clear(world, at, place))
}

// The ants dart about, so that some are wedged in nooks.
fn stir(edit world: World, edit rng: Rng) {
  for edit body in world.bodies {
    step = direction(between(edit rng, 0, tau)) * 0.2
    for _ in 0..rng.below(20) { body.shift(step, world.stones) }
  }
}

// Short walls are dragged across each other, in the open, at the field's edge or in its corner.
test "among any walls, a stone moves things to their own side, and is refused only for lack of sand" (
  seed: u32,
) {
  set_time_limit(4m)
  var world = duel(40, 0, [], seed), rng = random.new(seed)
  middle = rng.choice([vec2(90, 50), vec2(90, 92), vec2(172, 8)]) else panic("there are three")
  for edit body in world.bodies {
    body.at = field.keep_inside(middle + scatter(edit rng, 14), 1)
  }

  for _ in 0..4 {
    _ = hand.apply(edit world, :drop_food(middle + scatter(edit rng, 8)))
  }

  for _ in 0..8 {
    start = middle + scatter(edit rng, 14)
    for place in hand.places_along(start, start + scatter(edit rng, 20)) {
      lay_and_check(edit world, place)
    }

    stir(edit world, edit rng)
  }

  expect world.piles.all((id, _) => world.roster.stores.left_in(id) == 70)
}

test "a tournament that a stone lands on stays on its side of a wall too" {
  way = direction(F32(each(0..12)) * 0.5)
  wall = List.filled_by(9, k => Stone {
    at: vec2(90, 50) + way * 2.2 + way.perpendicular() * (F32(k) * 3 - 13.5),
    radius: 2,
  })

  var world = showdown(0, 0, [], 1)
  world.stones = Stones(world.stones.all + wall)
  from = world.tournaments.value_at(0).at
  expect hand.apply(edit world, :place_stone(from - way * 1.5)) is none

  to = world.tournaments.value_at(0).at
  expect not world.stones.any_stone_within(to, 0) and not is_wall_between(from, to, wall)
}

test "there's open sand beside a wall" {
  stones = Stones(wall_at(90, -1))
  place = open_sand_near(vec2(90, 30), stones)
  expect not stones.any_stone_within(place, 0.4) and distance(place, vec2(90, 30)) < 5
}
