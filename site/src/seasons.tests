// Whole deserts, played through feast and famine.
import random
import shading { vec2 }
import ./ground/field
import ./hand
import ./rules/colony { Colony }
import ./testing/play { meddle, run_for }
import ./testing/referee { run_refereed }
import ./testing/scenes { ant_ids, first_desert, grow_to, set_honey }
import ./world { World }

// Drops a handful seven units from Teal's nest, and plays for ten seconds.
fn feed_teal(edit world: World) {
  _ = hand.apply(edit world, :drop_food(world.territory.nest(:teal) + vec2(7, 0)))
  run_for(edit world, 10)
}

test "every desert is first shown with its founding sizes" {
  set_time_limit(2m)
  roster = World.under_way(u32(each(1..=8))).roster
  expect Colony.all.map(colony => roster.awake_in(colony)) == [165, 115, 90, 60]
  expect roster.ants.size == 430
}

test "fed for ten minutes, Teal grows into a power, and the tournaments go on" {
  set_time_limit(12m)
  var looks = 0, cells_held = 0, tournaments = 0
  for seed in [8, 1, 2, 3] {
    var world = World.under_way(u32(seed))
    for _ in 0..30 { feed_teal(edit world) }
    for _ in 0..30 {
      feed_teal(edit world)
      looks += 1
      cells_held += world.territory.cells_held()[Int(Colony.teal)]
      tournaments += world.tournaments.size
    }

    expect world.roster.awake_in(:teal) >= 150
  }

  expect cells_held * 100 / (looks * field.cell_count) >= 24
  expect tournaments * 100 / looks >= 240
}

test "left alone for ten minutes, Teal is still the smallest colony" {
  set_time_limit(12m)
  var world = World.under_way(u32(each(8, 1, 2, 3)))
  run_for(edit world, 600)
  for rival in [Colony.coral, :indigo, :saffron] {
    expect world.roster.awake_in(:teal) < world.roster.awake_in(rival)
    expect world.roster.ants_in(:teal) < world.roster.ants_in(rival)
  }
}

test "ten minutes after its feeding stops, Teal has fallen back, and has lost nobody" {
  set_time_limit(12m)
  var world = first_desert()
  for _ in 0..30 { feed_teal(edit world) }
  expect world.roster.awake_in(:teal) > 120

  run_for(edit world, 600)
  expect world.roster.awake_in(:teal) <= 80
  expect world.roster.ants_in(:teal) == 60 + world.roster.stores.eggs_bought(:teal)
}

// Each colony's honey is set afresh before each turn, so ants are sent home, called, woken and
// hatched all at once, while the viewer moves stones.
test "the rules hold at every tick, as colonies swing between feast and famine" {
  set_time_limit(6m)
  seed = each(1, 2, 3)
  var world = World(u32(seed)), rng = random.new(seed), most_asleep = 0, times_woken = 0
  for colony in Colony.all { grow_to(edit world, colony, colony.founders + 25) }
  for _ in 0..40 {
    for colony in Colony.all {
      set_honey(edit world, colony, [0, 30, 30, 400, 400][rng.below(5)])
    }

    if rng.chance(0.4) { meddle(edit world, edit rng) }
    sleepers = ant_ids(world).filter(id => world.bodies[id].is_below())
    run_refereed(edit world, 60)
    most_asleep = max(most_asleep, sleepers.size)
    times_woken += sleepers.count(id => not world.bodies[id].is_below())
    for colony in Colony.all {
      expect world.roster.called_in(colony) * 5 <= world.roster.awake_in(colony) * 3
    }
  }

  expect most_asleep > 5 and times_woken > 20 and world.roster.ants.size > 530
}
