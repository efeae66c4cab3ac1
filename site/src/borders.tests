// What a viewer's stones may do to the borders, at once and in time.
import math { tau }
import shading { Vec2, direction, vec2 }
import ./ground/field
import ./hand
import ./life/tournament { showdown }
import ./page/stage { first_seed }
import ./rules/colony { Colony }
import ./walls { drag_stones }
import ./world { World, run_for }

fn holders(world: World) -> List<Colony> {
  List.filled_by(field.cell_count, cell => world.territory.holder_at(field.center_of(cell)))
}

// How many cells have changed hands. A count makes a shorter report than two lists would.
fn changed_since(world: World, before: [Colony]) -> Int {
  var changed = 0
  for cell, holder in holders(world) {
    if holder != before[cell] { changed += 1 }
  }

  changed
}

fn percent_held(world: World, colony: Colony) -> Int {
  world.territory.cells_held()[Int(colony)] * 100 / field.cell_count
}

fn ring_around(world: World, colony: Colony) -> List<Vec2> {
  List.filled_by(91, k => world.territory.nest(colony) + direction(tau * F32(k) / 90) * 14)
}

fn shut_in(edit world: World, colony: Colony) {
  for place in ring_around(world, colony) {
    expect hand.apply(edit world, :place_stone(place)) is none
  }

  expect not world.territory.home(colony).is_open_from(world.territory.nest(:coral))
}

fn let_out(edit world: World, colony: Colony) {
  for place in ring_around(world, colony) { _ = hand.apply(edit world, :lift_stone(place)) }
  expect world.territory.home(colony).is_open_from(world.territory.nest(:coral))
}

test "laying a ring around a nest, and lifting it, changes no sand's holder" {
  var world = World.under_way(first_seed)
  before = holders(world)
  shut_in(edit world, :saffron)
  expect changed_since(world, before) == 0

  let_out(edit world, :saffron)
  expect changed_since(world, before) == 0
}

test "a colony that's shut in loses its sand over minutes, and keeps its nest" {
  set_time_limit(6m)
  var world = World.under_way(first_seed)
  shut_in(edit world, :saffron)
  for second in 1..=600 {
    run_for(edit world, 1)
    expect world.territory.holder_at(world.territory.nest(:saffron)) == :saffron
    if second == 10 { expect percent_held(world, :saffron) >= 20 }
    if second == 60 { expect percent_held(world, :saffron) >= 10 }
  }

  expect percent_held(world, :saffron) < 6
}

// From the top of the field to the bottom at x = 90, with a gap of about three units at y = 34.
fn drag_wall_with_far_gap(edit world: World) {
  drag_stones(edit world, vec2(90, 29.5), vec2(90, 0))
  drag_stones(edit world, vec2(90, 38.5), vec2(90, 100))
}

test "a wall doesn't end a tournament, though its gap is some way off" {
  var world = showdown(30, 30, [], each(1..=6))
  run_for(edit world, each(0, 10))
  drag_wall_with_far_gap(edit world)
  run_for(edit world, 5)
  expect world.tournaments.has(0)
}
