import shading { vec2 }
import ./life/body { Post }
import ./testing/play { meddle, run_for }
import ./testing/referee { run_refereed }
import ./testing/scenes { duel, open_tournament }

test "a seed always plays out the same way" {
  var first = World(7), second = World(7)
  run_for(edit first, 3)
  run_for(edit second, 3)
  expect first.bodies == second.bodies and first.bodies != World(7).bodies
}

test "the rules hold at every tick, whatever the viewer does" {
  set_time_limit(6m)
  seed = each(1, 2, 3, 4, 19)
  var world = World(u32(seed)), rng = random.new(seed)
  for _ in 0..30 {
    meddle(edit world, edit rng)
    run_refereed(edit world, 60)
  }
}

test "an ant can be released and called again within a tick, and starts with an empty tally" {
  var world = duel(5, 0, [])
  for edit body in world.bodies { body.at = world.territory.nest(:coral) }

  // Ant 0 has just retreated to the nest, and ant 1 has just run there for help.
  id = open_tournament(edit world)
  expect muster.call(edit world, 0, id) and muster.call(edit world, 1, id)
  for _ in 0..50 { world.roster.keep_waiting(0) }
  post = Post { tournament: id, spot: vec2(0.5, 0) }
  (world.bodies[0].errand, world.bodies[1].errand) = (:retreat(post), :run_for_help(post))

  run_refereed(edit world, 1)
  expect world.roster.ants[0]
    == Ant { colony: :coral, duty: :called, times_called: 2, tally: Tally() }
}

// How many cells each colony gained and lost, and at how many of thirty looks hardly anyone was
// displaying.
data Fortunes { gains: [Int; colony_count], losses: [Int; colony_count], quiet_spells: Int = 0 }

fn leave_alone(seed: u32) -> Fortunes {
  var world = World(seed)
  var fortunes = Fortunes { gains: [0; colony_count], losses: [0; colony_count] }
  for _ in 0..30 {
    before = world.territory.cells_held()
    run_for(edit world, 10)
    for k, held in world.territory.cells_held() {
      fortunes.gains[k] += max(held - before[k], 0)
      fortunes.losses[k] += max(before[k] - held, 0)
    }

    if world.roster.ants.count(ant => ant.duty is :displaying(_)) < 10 {
      fortunes.quiet_spells += 1
    }
  }

  fortunes
}

// In any one desert, a lucky colony may lose very little.
test "left alone for five minutes, every colony gains and loses ground, and goes on posturing" {
  set_time_limit(12m)
  runs = [leave_alone(1), leave_alone(2), leave_alone(3)]
  expect runs.all(run => run.quiet_spells <= 3)
  for k in 0..colony_count {
    expect runs.all(run => run.gains[k] > 0 and run.losses[k] > 0)
    expect runs.sum(run => run.gains[k]) / 3 > 200 and runs.sum(run => run.losses[k]) / 3 > 200
  }
}
