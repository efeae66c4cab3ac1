import math { tau }
import random
import shading { direction, vec2 }
import ./ground/chance { scatter }
import ./testing/play { drop_at, run_for }
import ./testing/scenes { duel, first_desert, showdown }
import ./testing/walls { drag_wall, lift_along, ring_around, try_wall, wall_at }

test "food lands where it's dropped, until there's too much" {
  var world = duel(1, 1, [])
  for k in 0..food.most_piles {
    expect apply(edit world, :drop_food(vec2(10 + F32(k) * 6, 20))) is none
  }

  expect world.piles.get(1)?.at == vec2(16, 20) and world.roster.stores.left_in(1) == 70
  expect apply(edit world, :drop_food(vec2(90, 80))) == Refusal.too_much_food
}

test "a handful that's just off the field comes to rest on it, and one farther off is refused" {
  var world = first_desert()
  pile = drop_at(edit world, vec2(-2, 30))
  expect world.piles[pile].at == vec2(3, 30) and world.roster.stores.left_in(pile) == 70

  piles = world.piles.keys()
  expect apply(edit world, :drop_food(vec2(-3, 30)))?.message == "That's beyond the ants' range."
  expect world.piles.keys() == piles
}

test "wild piles count toward the viewer's limit of 24" {
  var world = duel(1, 1, [])
  while world.piles.size < 9 { food.drop_windfall(edit world) }
  for _ in 0..15 { expect apply(edit world, :drop_food(vec2(90, 20))) is none }
  expect apply(edit world, :drop_food(vec2(90, 20))) == Refusal.too_much_food
}

test "a stone pushes aside the ants and the food that it lands on" {
  var world = duel(20, 0, [])
  for edit body in world.bodies { body.at = vec2(70, 30) }
  _ = apply(edit world, :drop_food(vec2(70, 30)))
  expect apply(edit world, :place_stone(vec2(70, 30))) is none
  expect world.bodies.all(body => not world.stones.any_stone_within(body.at, 0))
  expect world.piles.all((_, pile) => not world.stones.any_stone_within(pile.at, 0))
  expect world.roster.stores.left_in(0) == 70
}

// All of the touches are close together, and no tick comes between them.
test "no touch leaves food, an ant or a tournament under a stone, or anything for Play to move" (
  seed: u32,
) {
  set_time_limit(4m)
  var world = showdown(5, 5, [], seed), rng = random.new(seed)
  for edit body in world.bodies { body.at = vec2(90, 50) + scatter(edit rng, 9) }
  for _ in 0..20 {
    place = vec2(90, 50) + scatter(edit rng, 9)
    touches: List<Touch> = [:drop_food(place), :place_stone(place), :lift_stone(place)]
    expect apply(edit world, touches[rng.below(5) / 2]) is none
    places = world.piles.map((_, pile) => pile.at)
      + world.bodies.map(body => body.at)
      + world.tournaments.map((_, held) => held.at)
    expect places.all(at => not world.stones.any_stone_within(at, 0))
    expect world.piles.all((id, _) => world.roster.stores.left_in(id) == 70)
  }

  paused = world.piles.map((_, pile) => pile.at)
  for _ in paused { food.refresh_a_route(edit world) }
  expect world.piles.map((_, pile) => pile.at) == paused
  expect world.piles.map((_, pile) => pile.route.goal) == paused
}

test "a stone can't be put by a nest, or outside the field" {
  var world = duel(1, 1, [])
  before = copy world.stones.all
  expect apply(edit world, :place_stone(vec2(50, 50))) == Refusal.too_near_nest
  expect apply(edit world, :place_stone(vec2(-20, 50))) == Refusal.outside
  expect world.stones.all == before
}

test "a drag across a nest is refused near it, and the rest is still laid" {
  var world = first_desert()
  before = world.stones.all.size
  refusals = try_wall(edit world, [vec2(128, 60), vec2(128, 99)])
  expect not refusals.is_empty()
    and refusals.all(refusal => refusal.message == "A stone can't go that close to a nest.")

  laid = world.stones.all[before..].map(stone => stone.at)
  expect laid.size == 4 and laid[..3].all(at => at.x == 128 and 60 <= at.y <= 70)
  expect field.distance(laid[3], vec2(128, 96.1)) < 0.05
}

test "a drag lays a wall that shuts the colonies apart, and lifting a stone opens it" {
  var world = duel(40, 40, [])
  drag_wall(edit world, [vec2(90, 0), vec2(90, 100)])
  expect not world.territory.can_reach(:coral, world.territory.nest(:teal))
  run_for(edit world, 30)
  expect world.tournaments_held == 0

  lift_along(edit world, [vec2(90, 47), vec2(90, 52)])
  expect world.territory.can_reach(:coral, world.territory.nest(:teal))
}

test "the stones run out" {
  var world = duel(1, 1, List.filled(most_stones - 3, Stone { at: vec2(90, 10), radius: 2 }))
  expect apply(edit world, :place_stone(vec2(90, 50))) is none
  expect apply(edit world, :place_stone(vec2(90, 70))) == Refusal.too_many_stones
}

test "a wall that's dragged over a boulder has no hole beside it" {
  var world = duel(1, 1, [Stone { at: vec2(70, 40), radius: 3 }])
  drag_wall(edit world, [vec2(70, 0), vec2(70, 100)])
  expect not world.territory.can_reach(:coral, vec2(100, 50))
}

test "a tap in a narrow gap shuts it" {
  var world = duel(1, 1, wall_at(90, 1.8))
  expect apply(edit world, :place_stone(vec2(90, 50))) is none
  expect not world.territory.can_reach(:coral, vec2(100, 50))
}

test "the far end of a maze isn't taken to be walled off" {
  var world = duel(1, 1, [])
  for k in 0..5 {
    (x, from, to) = (58 + F32(k) * 14, F32(k % 2) * 100, 92 - F32(k % 2) * 84)
    drag_wall(edit world, [vec2(x, from), vec2(x, to)])
  }

  expect world.territory.can_reach(:coral, vec2(175, 5))
}

test "however far the pointer goes in one move, it touches the sand at every unit" (
  x: i16,
  y: i16,
) {
  (from, to) = (vec2(90, 50), vec2(F32(x), F32(y)) / 32)
  places = places_along(from, to)
  expect places[0] == from and field.distance(places[places.size - 1], to) < 0.01
  for k in 1..places.size { expect field.distance(places[k - 1], places[k]) < 1.01 }
}

// A drag comes as a few long moves if it's quick, and as many short ones if it's slow.
test "a loop that's dragged around a nest shuts it in, whatever stones it meets" (seed: u32) {
  set_time_limit(2m)
  var rng = random.new(seed)
  (nest, reach, start) = (vec2(45, 50), between(edit rng, 18, 24), between(edit rng, 0, tau))
  boulders = List.filled_by(rng.between(0, 5), _ => Stone {
    at: nest + direction(between(edit rng, 0, tau)) * (reach + between(edit rng, -4, 4)),
    radius: between(edit rng, 1.6, 4.2),
  })

  var world = duel(1, 1, boulders, seed)
  moves = rng.choice([5, 20, 400]) else panic("there are three")
  drag_wall(edit world, ring_around(nest, reach, moves, start: start))
  expect not world.territory.can_reach(:coral, vec2(135, 50))

  // Nor does it waste stones.
  expect F32(world.stones.all.size - boulders.size) < reach * tau / 3.6 + 6
}
