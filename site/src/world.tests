import shading { vec2 }
import ./ground/stones { Stone }
import ./hand { Touch }
import ./life/body { Post }
import ./watching { watch_for }

pub fn run_for(edit world: World, seconds: Int) {
  for _ in 0..seconds * ticks_per_second { world.step() }
}

// Coral is on the left and Teal is on the right. The other two nests are empty, and each is shut in
// a corner by a stone.
pub fn duel(corals: Size, teals: Size, stones: [Stone], seed: Int = 1) -> World {
  nests = [vec2(45, 50), vec2(1, 1), vec2(179, 99), vec2(135, 50)]
  plugs = [Stone { at: vec2(7, 7), radius: 7.4 }, Stone { at: vec2(173, 93), radius: 7.4 }]
  var world = World.empty(Layout { nests, stones: stones + plugs }, random.new(seed))
  world.populate(List.filled(corals, Colony.coral) + List.filled(teals, Colony.teal))
  world
}

test "a seed always plays out the same way" {
  var first = World(7), second = World(7)
  run_for(edit first, 3)
  run_for(edit second, 3)
  expect first.bodies == second.bodies and first.bodies != World(7).bodies
}

// Places reach a little beyond the field on every side.
pub fn meddle(edit world: World, edit rng: Rng) {
  place = anywhere(edit rng, -3)
  touches: List<Touch> = match rng.below(4) {
    0 => [:drop_food(place)]
    1 => wall_from(place, direction(between(edit rng, 0, tau)))
    2 => [:lift_stone(rng.choice(world.stones.all)?.at else place)]
    else => world.tournaments.values().map(held => Touch.place_stone(held.at))
  }

  for touch in touches { _ = hand.apply(edit world, touch) }
}

fn wall_from(start: Vec2, way: Vec2) -> List<Touch> {
  List.filled_by(30, k => Touch.place_stone(start + way * F32(k)))
}

test "the rules hold at every tick, whatever the viewer does" {
  set_time_limit(6m)
  seed = each(1, 2, 3, 4, 19)
  var world = World(u32(seed)), rng = random.new(seed)
  for _ in 0..30 {
    meddle(edit world, edit rng)
    watch_for(edit world, 60)
  }
}

test "an ant can be released and called again within a tick, and starts with an empty tally" {
  var world = duel(5, 0, [])
  for edit body in world.bodies { body.at = world.territory.nest(:coral) }

  // Ant 0 has just retreated to the nest, and ant 1 has just run there for help.
  id = tournament.open(edit world, :coral, :teal, vec2(90, 50)) else panic("that's their border")
  expect muster.call(edit world, 0, id) and muster.call(edit world, 1, id)
  for _ in 0..50 { world.roster.keep_waiting(0) }
  post = Post { tournament: id, spot: vec2(0.5, 0) }
  (world.bodies[0].errand, world.bodies[1].errand) = (:retreat(post), :run_for_help(post))

  watch_for(edit world, 1)
  expect world.roster.ants[0]
    == Ant { colony: :coral, duty: :called, times_called: 2, tally: Tally() }
}

// How many cells each colony gained and lost, and at how many of thirty looks hardly anyone was
// displaying.
data Fortunes { gains: [Int; colony_count], losses: [Int; colony_count], quiet_spells: Int = 0 }

fn leave_alone(seed: u32) -> Fortunes {
  var world = World(seed)
  var fortunes = Fortunes { gains: [0; colony_count], losses: [0; colony_count] }
  for _ in 0..30 {
    before = world.territory.cells_held()
    run_for(edit world, 10)
    for k, held in world.territory.cells_held() {
      fortunes.gains[k] += max(held - before[k], 0)
      fortunes.losses[k] += max(before[k] - held, 0)
    }

    if world.roster.ants.count(ant => ant.duty is :displaying(_)) < 10 {
      fortunes.quiet_spells += 1
    }
  }

  fortunes
}

// In any one desert, a lucky colony may lose very little.
test "left alone for five minutes, every colony gains and loses ground, and goes on posturing" {
  set_time_limit(12m)
  runs = [leave_alone(1), leave_alone(2), leave_alone(3)]
  expect runs.all(run => run.quiet_spells <= 3)
  for k in 0..colony_count {
    expect runs.all(run => run.gains[k] > 0 and run.losses[k] > 0)
    expect runs.sum(run => run.gains[k]) / 3 > 200 and runs.sum(run => run.losses[k]) / 3 > 200
  }
}
