// Where the ants and the food go that a stone lands on.
import math { tau }
import shading { Vec2, direction, vec2 }
import ./ground/field
import ./hand
import ./page/stage { first_seed }
import ./portrait { Portrait, ant_near }
import ./walls { drag_stones }
import ./world { World, run_for }

// An Indigo ant stands here in the first desert.
const spot: Vec2 = vec2(97.6, 73.7)

fn ant_at_the_spot(world: World) -> Int { ant_near(world, spot, 0.1) else panic("she has moved") }

test "an ant whom a stone lands on stays on her side of a wall, even if there's a way around" {
  var world = World.under_way(first_seed)
  (id, end) = (ant_at_the_spot(world), each(99, 90))
  drag_stones(edit world, vec2(100, 1), vec2(100, F32(end)))
  expect hand.apply(edit world, :place_stone(vec2(95, 72))) is none

  at = world.bodies[id].at
  expect at.x < 100 and field.distance(at, spot) < 7 and not world.stones.any_within(at, 0.5)
  expect (Portrait.of(world, id).activity.words == "Cut off from her nest") == (end == 99)
}

test "a wall that's dragged beside another throws no ant across it" {
  set_time_limit(2m)
  var world = World.under_way(first_seed)
  (first, second) = each((44, 50), (98, 93))
  drag_stones(edit world, vec2(F32(first), 1), vec2(F32(first), 99))
  before = copy world.bodies
  drag_stones(edit world, vec2(F32(second), 1), vec2(F32(second), 99))
  for id, body in world.bodies {
    expect (body.at.x < F32(first)) == (before[id].at.x < F32(first))
    expect not world.stones.any_within(body.at, 0)
  }
}

test "nor does it throw a pile across" {
  var world = World.under_way(first_seed)
  drag_stones(edit world, vec2(98, 1), vec2(98, 99))
  expect hand.apply(edit world, :drop_food(vec2(101, 32))) is none
  id = world.piles.key_at(world.piles.size - 1)
  expect world.piles.get(id)?.at.x.is_near(102, 1.5) == true
  drag_stones(edit world, vec2(103, 24), vec2(103, 40))

  pile = world.piles.get(id) else panic("the pile is gone")
  expect pile.at.x > 98 and not world.stones.any_within(pile.at, 0.5)
  expect world.roster.stores.left_in(id) == 70
}

fn drag_ring(edit world: World, center: Vec2, radius: F32) {
  points = List.filled_by(25, k => center + direction(tau * F32(k) / 24) * radius)
  for k in 0..24 { drag_stones(edit world, points[k], points[k + 1]) }
}

test "a stone that would leave a penned ant no sand is refused, and she walks out of a gap" {
  var world = World.under_way(first_seed)
  id = ant_at_the_spot(world)
  drag_ring(edit world, spot, 5)
  before = copy world
  expect hand.apply(edit world, :place_stone(spot))?.message
    == "A stone there would leave an ant or some nectar no room."
  expect world.stones.all == before.stones.all and world.bodies == before.bodies

  expect hand.apply(edit world, :lift_stone(spot + vec2(5, 0))) is none
  var has_left = false
  for _ in 0..30 {
    run_for(edit world, 1)
    if field.distance(world.bodies[id].at, spot) > 8 { has_left = true }
  }

  expect has_left
}
