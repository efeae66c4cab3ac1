// What a viewer's stones may do to the borders, at once and in time.
import math { tau }
import random { Rng }
import shading { direction, vec2 }
import ./ground/chance { anywhere, between, scatter }
import ./ground/field
import ./ground/territory { Territory }
import ./hand
import ./life/tournament
import ./rules/colony { Colony }
import ./testing/play { run_for }
import ./testing/scenes { duel, first_desert, showdown }
import ./testing/walls { drag_wall, lift_along, ring_around, try_wall }
import ./world { World }

fn holders(world: World) -> List<Colony> {
  List.filled_by(field.cell_count, cell => world.territory.holder_at(field.center_of(cell)))
}

// How many cells have changed hands. A count makes a shorter report than two lists would.
fn changed_since(world: World, before: [Colony]) -> Int {
  var changed = 0
  for cell, holder in holders(world) {
    if holder != before[cell] { changed += 1 }
  }

  changed
}

fn percent_held(world: World, colony: Colony) -> Int {
  world.territory.cells_held()[Int(colony)] * 100 / field.cell_count
}

fn shut_in(edit world: World, colony: Colony) {
  drag_wall(edit world, ring_around(world.territory.nest(colony), 14, 90))
  expect not world.territory.can_reach(colony, world.territory.nest(:coral))
}

fn let_out(edit world: World, colony: Colony) {
  lift_along(edit world, ring_around(world.territory.nest(colony), 14, 90))
  expect world.territory.can_reach(colony, world.territory.nest(:coral))
}

test "laying a ring around a nest, and lifting it, changes no sand's holder" {
  var world = first_desert()
  before = holders(world)
  shut_in(edit world, :saffron)
  expect changed_since(world, before) == 0

  let_out(edit world, :saffron)
  expect changed_since(world, before) == 0
}

test "a colony that's shut in loses its sand over minutes, and keeps its nest" {
  set_time_limit(6m)
  var world = first_desert()
  shut_in(edit world, :saffron)
  for second in 1..=600 {
    run_for(edit world, 1)
    expect world.territory.holder_at(world.territory.nest(:saffron)) == :saffron
    if second == 10 { expect percent_held(world, :saffron) >= 20 }
    if second == 60 { expect percent_held(world, :saffron) >= 10 }
  }

  expect percent_held(world, :saffron) < 6
}

// From the top of the field to the bottom at x = 90, with a gap of about three units at y = 34.
fn drag_wall_with_far_gap(edit world: World) {
  drag_wall(edit world, [vec2(90, 29.5), vec2(90, 0)])
  drag_wall(edit world, [vec2(90, 38.5), vec2(90, 100)])
}

test "a wall doesn't end a tournament, though its gap is some way off" {
  var world = showdown(30, 30, [], each(1..=6))
  run_for(edit world, each(0, 10))
  drag_wall_with_far_gap(edit world)
  run_for(edit world, 5)
  expect world.tournaments.has(0)
}

test "rivals meet again at a gap in a wall that has stood shut for a while" {
  var world = duel(80, 80, [], each(1, 2))
  drag_wall(edit world, [vec2(90, 0), vec2(90, 100)])
  for _ in 0..each(30, 300) { world.territory.forget(1) }
  lift_along(edit world, [vec2(90, 45), vec2(90, 54)])
  run_for(edit world, 60)
  expect world.tournaments_held > 0
}

// Nobody has an opinion, so the tournament has no cause to move the border. The cell that it began
// on is a dead heat, which rounding may tip either way, so this compares leads and not holders.
test "a stone that shoves a tournament aside doesn't take the border with it" (seed: u32) {
  var world = showdown(0, 0, [], seed), rng = random.new(seed)
  for _ in 0..30 { tournament.advance_all(edit world, 3) }
  before = copy world.territory
  for _ in 0..3 {
    held = world.tournaments.get(0) else break
    _ = hand.apply(edit world, :place_stone(held.at + scatter(edit rng, 2.5)))
    for _ in 0..20 { tournament.advance_all(edit world, 3) }
    for cell in 0..field.cell_count {
      place = field.center_of(cell)
      expect world.territory.lead(:coral, :teal, place)
        .is_near(before.lead(:coral, :teal, place), 0.001)
    }
  }
}

// The wall is a V that opens toward Coral, so the way to Teal's nest begins by leading away from
// it. Coral's ant has waited so long that she's sure her side is the larger.
test "a side that's winning loses no sand as its tournament goes around a new wall" {
  var world = showdown(1, 1, [], 1)
  for _ in 0..400 { world.roster.keep_waiting(0) }
  (depth, is_coral_first) = (F32(each(0, 15, 30)), each(true, false))
  if edit world.tournaments.get(0) is some(held) and not is_coral_first { held.sides.reverse() }
  for y in [25, 75] {
    drag_wall(edit world, [vec2(96, 50), vec2(96 - depth, F32(y))])
  }

  before = world.territory.cells_held()[Int(Colony.coral)]
  for _ in 0..400 {
    held = world.tournaments.get(0) else break
    for edit body in world.bodies { body.at = held.at }
    tournament.advance_all(edit world, 3)
    expect world.territory.cells_held()[Int(Colony.coral)] >= before
  }
}

// Up to three walls, each either right across the field or in a ring, with a hole or without.
fn build_at_random(edit world: World, edit rng: Rng) {
  for _ in 0..rng.between(1, 3) {
    (middle, way) = (anywhere(edit rng, 10), direction(between(edit rng, 0, tau)))
    radius = between(edit rng, 8, 30)
    if rng.chance(0.5) {
      for end in [middle + way * 190, middle - way * 190] {
        _ = try_wall(edit world, [middle, end])
      }
    } else {
      _ = try_wall(edit world, ring_around(middle, radius, 199))
    }

    if rng.chance(0.4) and rng.choice(world.stones.all) is some(stone) {
      _ = hand.apply(edit world, :lift_stone(stone.at))
    }
  }
}

// The colony that has the shortest walk to a cell, if any can get there and it isn't a close thing.
fn plainly_nearest(territory: Territory, cell: field.Cell) -> Colony? {
  homes = Colony.all.sorted_by(colony => territory.home(colony).length_at(cell))
  (first, second) = (territory.home(homes[0]), territory.home(homes[1]))
  is_plain = first.length_at(cell) + 2 < second.length_at(cell)
  if is_plain and territory.can_reach(homes[0], field.center_of(cell)) { homes[0] } else { none }
}

// The ants stand still, so this is all creep.
fn watch_the_creep(edit world: World) {
  for _ in 0..50 {
    before = holders(world)
    world.territory.forget(3)
    var changed = 0
    for cell, holder in holders(world) {
      if holder == before[cell] or world.stones.is_cell_closed(cell) { continue }
      expect world.territory.can_reach(holder, field.center_of(cell))
      changed += 1
    }

    expect changed < field.cell_count / 20
    for colony in Colony.all {
      expect world.territory.holder_at(world.territory.nest(colony)) == colony
    }
  }
}

test "around any walls, sand passes gradually, to those who can reach it, and ends with the nearest" {
  set_time_limit(6m)
  seed = each(0..40)
  var world = World(u32(seed)), rng = random.new(seed)
  unwalled = holders(world)
  build_at_random(edit world, edit rng)
  expect changed_since(world, unwalled) == 0
  watch_the_creep(edit world)

  walled = holders(world)
  for _ in 0..3 {
    if rng.choice(world.stones.all) is some(stone) {
      _ = hand.apply(edit world, :lift_stone(stone.at))
    }
  }

  expect changed_since(world, walled) == 0
  watch_the_creep(edit world)

  world.territory.forget(3600)
  for cell, holder in holders(world) {
    if not world.stones.is_cell_closed(cell)
        and plainly_nearest(world.territory, cell) is some(nearest) {
      expect holder == nearest
    }
  }
}
