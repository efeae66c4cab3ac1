// How the colonies fare over many minutes, when one is fed and when all are left alone.
import shading { vec2 }
import ./ground/field
import ./hand
import ./rules/colony { Colony, colony_count }
import ./testing/play { drop_at, run_for }
import ./testing/scenes { first_desert }
import ./world { World }

// Drops a handful seven units from Teal's nest. The tests do so every ten seconds.
fn feed_teal(edit world: World) {
  _ = hand.apply(edit world, :drop_food(world.territory.nest(:teal) + vec2(7, 0)))
}

data Look { second: Int, teals_cells: Int, tournaments: Int, is_coral_starving: Bool }

test "fed for ten minutes, Teal grows into a power, Coral doesn't starve, and the tournaments go on" {
  set_time_limit(12m)
  var looks = List<Look>()
  for seed in [8, 1, 2, 3] {
    var world = World.under_way(u32(seed))
    for second in 1..=600 {
      if second % 10 == 1 { feed_teal(edit world) }
      run_for(edit world, 1)
      looks.push(Look {
        second,
        teals_cells: world.territory.cells_held()[Int(Colony.teal)],
        tournaments: world.tournaments.size,
        is_coral_starving: world.roster.stores.honey(:coral) == 0,
      })
    }

    expect world.roster.awake_in(:teal) >= 150
  }

  after_a_minute = looks.filter(look => look.second > 60)
  expect after_a_minute.count(look => look.is_coral_starving) * 100 / after_a_minute.size < 30
  expect after_a_minute.sum(look => look.tournaments) * 100 / after_a_minute.size >= 240

  second_half = looks.filter(look => look.second > 300 and look.second % 10 == 0)
  expect second_half.sum(look => look.teals_cells) * 100 / (second_half.size * field.cell_count)
    >= 24
  expect second_half.sum(look => look.tournaments) * 100 / second_half.size >= 240
}

test "left alone for ten minutes, Teal is still the smallest colony" {
  set_time_limit(12m)
  var world = World.under_way(u32(each(8, 1, 2, 3)))
  run_for(edit world, 600)
  for rival in [Colony.coral, :indigo, :saffron] {
    expect world.roster.awake_in(:teal) < world.roster.awake_in(rival)
    expect world.roster.ants_in(:teal) < world.roster.ants_in(rival)
  }
}

test "ten minutes after its feeding stops, Teal has fallen back, and has lost nobody" {
  set_time_limit(12m)
  var world = first_desert()
  for _ in 0..30 {
    feed_teal(edit world)
    run_for(edit world, 10)
  }

  expect world.roster.awake_in(:teal) > 120

  run_for(edit world, 600)
  expect world.roster.awake_in(:teal) <= 80
  expect world.roster.ants_in(:teal) == 60 + world.roster.stores.eggs_bought(:teal)
}

// How many cells each colony gained and lost, and at how many of thirty looks hardly anyone was
// displaying.
data Fortunes { gains: [Int; colony_count], losses: [Int; colony_count], quiet_spells: Int = 0 }

fn leave_alone(seed: u32) -> Fortunes {
  var world = World(seed)
  var fortunes = Fortunes { gains: [0; colony_count], losses: [0; colony_count] }
  for _ in 0..30 {
    before = world.territory.cells_held()
    run_for(edit world, 10)
    for k, held in world.territory.cells_held() {
      fortunes.gains[k] += max(held - before[k], 0)
      fortunes.losses[k] += max(before[k] - held, 0)
    }

    if world.roster.ants.count(ant => ant.duty is :displaying(_)) < 10 {
      fortunes.quiet_spells += 1
    }
  }

  fortunes
}

// In any one desert, a lucky colony may lose very little.
test "left alone for five minutes, every colony gains and loses ground, and goes on posturing" {
  set_time_limit(12m)
  runs = [leave_alone(1), leave_alone(2), leave_alone(3)]
  expect runs.all(run => run.quiet_spells <= 3)
  for k in 0..colony_count {
    expect runs.all(run => run.gains[k] > 0 and run.losses[k] > 0)
    expect runs.sum(run => run.gains[k]) / 3 > 200 and runs.sum(run => run.losses[k]) / 3 > 200
  }
}

// This is README.md's example. A viewer may take a while to begin, and may tap on any side.
test "eight handfuls beside Teal's nest bring it eggs within two minutes, and then more ants" {
  set_time_limit(6m)
  var world = first_desert()
  (seconds, offset) = each((0, vec2(7, 0)), (5, vec2(0, -5)), (20, vec2(-4, 4)))
  run_for(edit world, seconds)
  for _ in 0..8 {
    _ = drop_at(edit world, world.territory.nest(:teal) + offset)
  }

  for _ in 0..120 {
    if world.roster.eggs_in(:teal) == 0 { run_for(edit world, 1) }
  }

  expect world.roster.eggs_in(:teal) > 0 and world.roster.awake_in(:teal) == 60
  run_for(edit world, 20)
  expect world.roster.awake_in(:teal) > 60
}
