import shading { vec2 }
import ./life/body { Post }
import ./report { Report }
import ./testing/play { drop_at, meddle, run_for }
import ./testing/referee { run_refereed }
import ./testing/scenes { ant_ids, duel, first_desert, grow_to, open_tournament, set_honey }
import ./testing/walls { drag_wall }

test "a seed always plays out the same way" {
  var first = World(7), second = World(7)
  run_for(edit first, 3)
  run_for(edit second, 3)
  expect first.bodies == second.bodies and first.bodies != World(7).bodies
}

// Sums up where every ant is and what she carries, and the honey.
fn fingerprint(world: World) -> Int {
  figures = world.bodies.flat_map(
    body => [body.at.x, body.at.y].map(x => (x * 1000).to_int_clamped())
  )
    + world.roster.ants.map(ant => if ant.has_food { 1 } else { 0 })
    + world.roster.stores.pots.map(honey => Int(honey))
  var sum = 0
  for figure in figures { sum = (sum * 31 + figure) % 1_000_000_007 }
  sum
}

// These fingerprints guard the whole simulation, so renew them only for a change that's meant to
// alter how a desert plays. The wall leaves the piles' routes stale.
test "a desert in which no food is dropped plays out as it's recorded" {
  set_time_limit(4m)
  (seed, expected) = each((8, 83209414), (1, 634325531))
  var world = World.under_way(u32(seed))
  run_for(edit world, 30)
  drag_wall(edit world, [vec2(40, 0), vec2(40, 100)])
  run_for(edit world, 30)
  expect fingerprint(world) == expected
}

fn standings_in_words(world: World) -> List<Text> {
  Report.of(world).standings.map(
    of => "{of.colony.title} {of.percent_of_sand}%, {of.called} of {of.awake} called, "
      + "{of.honey} honey, {of.eggs} eggs, {of.asleep} asleep"
  )
}

test "the first desert plays out as it's recorded after a feast for Teal and a wall" {
  set_time_limit(4m)
  var world = first_desert()
  for _ in 0..8 { _ = drop_at(edit world, vec2(161, 26)) }
  drag_wall(edit world, [vec2(60, 60), vec2(60, 99)])
  run_for(edit world, 120)
  expect standings_in_words(world)[3] == "Teal 20%, 19 of 71 called, 337 honey, 10 eggs, 0 asleep"

  run_for(edit world, 240)
  expect standings_in_words(world) == [
    "Coral 34%, 66 of 165 called, 143 honey, 0 eggs, 0 asleep",
    "Indigo 18%, 40 of 115 called, 0 honey, 0 eggs, 6 asleep",
    "Saffron 21%, 27 of 90 called, 86 honey, 0 eggs, 0 asleep",
    "Teal 26%, 0 of 98 called, 138 honey, 0 eggs, 0 asleep",
  ]
}

test "every desert is first shown with its founding sizes" {
  set_time_limit(2m)
  roster = World.under_way(u32(each(1..=8))).roster
  expect Colony.all.map(colony => roster.awake_in(colony)) == [165, 115, 90, 60]
  expect roster.ants.size == 430
}

test "the rules hold at every tick, whatever the viewer does" {
  set_time_limit(6m)
  seed = each(1, 2, 3, 4, 19)
  var world = World(u32(seed)), rng = random.new(seed)
  for _ in 0..30 {
    meddle(edit world, edit rng)
    run_refereed(edit world, 60)
  }
}

test "an ant can be released and called again within a tick, and starts with an empty tally" {
  var world = duel(5, 0, [])
  for edit body in world.bodies { body.at = world.territory.nest(:coral) }

  // Ant 0 has just retreated to the nest, and ant 1 has just run there for help.
  id = open_tournament(edit world)
  expect muster.call(edit world, 0, id) and muster.call(edit world, 1, id)
  for _ in 0..50 { world.roster.keep_waiting(0) }
  post = Post { tournament: id, spot: vec2(0.5, 0) }
  (world.bodies[0].errand, world.bodies[1].errand) = (:retreat(post), :run_for_help(post))

  run_refereed(edit world, 1)
  expect world.roster.ants[0]
    == Ant { colony: :coral, duty: :called, times_called: 2, tally: Tally() }
}

// Each colony's honey is set afresh before each turn, so ants are sent home, called, woken and
// hatched all at once, while the viewer moves stones.
test "the rules hold at every tick, as colonies swing between feast and famine" {
  set_time_limit(6m)
  seed = each(1, 2, 3)
  var world = World(u32(seed)), rng = random.new(seed), most_asleep = 0, times_woken = 0
  for colony in Colony.all { grow_to(edit world, colony, colony.founders + 25) }
  for _ in 0..40 {
    for colony in Colony.all {
      set_honey(edit world, colony, [0, 30, 30, 400, 400][rng.below(5)])
    }

    if rng.chance(0.4) { meddle(edit world, edit rng) }
    sleepers = ant_ids(world).filter(id => world.bodies[id].is_below())
    run_refereed(edit world, 60)
    most_asleep = max(most_asleep, sleepers.size)
    times_woken += sleepers.count(id => not world.bodies[id].is_below())
    for colony in Colony.all {
      expect world.roster.called_in(colony) * 5 <= world.roster.awake_in(colony) * 3
    }
  }

  expect most_asleep > 5 and times_woken > 20 and world.roster.ants.size > 530
}
