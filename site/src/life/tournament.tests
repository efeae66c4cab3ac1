import shading { vec2 }
import ../hand
import ../testing/play { run_for }
import ../testing/referee { run_refereed }
import ../testing/scenes { duel, showdown }
import ../testing/walls { wall_at }
import ./body { Post }
import ./contest

fn held_in(world: World) -> read Tournament { world.tournaments.get(0) else panic("it's over") }

// Ants come and go, so the sides are seldom just as they began. This averages each side's estimate
// over twenty seconds, once the crowd has had twenty to gather and make up its mind.
fn usual_odds(edit world: World) -> [Int; 2] {
  run_for(edit world, 20)
  var totals = [0, 0]
  for _ in 0..20 {
    run_for(edit world, 1)
    for k in 0..2 { totals[k] += held_in(world).sides[k].odds }
  }

  [totals[0] / 20, totals[1] / 20]
}

// In any one run, a few chance retreats can snowball into a rout. With this many runs, the limits
// on averages are four standard errors from what's usual, so they don't depend on the seeds.
const runs = 30

test "even sides are judged even on average, and neither is favored" {
  set_time_limit(6m)
  var corals_odds = 0, teals_odds = 0, places: F32 = 0
  for seed in 1..=runs {
    var world = showdown(30, 30, [], seed)
    odds = usual_odds(edit world)
    corals_odds += odds[0]
    teals_odds += odds[1]
    places += held_in(world).at.x
  }

  expect 75 < corals_odds / runs < 130 and 75 < teals_odds / runs < 130
  expect (places / runs).is_near(90, 4)
}

test "on open sand, the larger side waits longer and takes ground" {
  var world = showdown(50, 25, [], each(1..4))
  odds = usual_odds(edit world)
  expect odds[0] < 70 and odds[1] > 130
  expect world.territory.holder_at(vec2(99, 50)) == :coral
}

// The bluff is called about one time in thirty. On open sand, the front always gets past x = 103.
test "at a narrow gap, the same small side bluffs the larger one and nearly always keeps its ground" {
  set_time_limit(6m)
  var times_held = 0, total_bluffing = 0, more_hidden = 0, places: F32 = 0
  for seed in 1..=runs {
    var world = showdown(50, 25, wall_at(90, 3), seed), seconds_bluffing = 0
    for second in 1..=40 {
      run_for(edit world, 1)
      if held_in(world).is_bluffing(1) { seconds_bluffing += 1 }

      // While the crowds are gathering, Coral's may really be the smaller.
      if second > 4 { expect not held_in(world).is_bluffing(0) }
    }

    total_bluffing += seconds_bluffing
    more_hidden += held_in(world).sides[0].hidden - held_in(world).sides[1].hidden
    places += held_in(world).at.x
    if seconds_bluffing >= 15 and world.territory.holder_at(vec2(99, 50)) == :teal {
      times_held += 1
    }
  }

  expect total_bluffing / runs >= 30 and more_hidden / runs > 10
  expect times_held >= 25 and places / runs < 98
}

test "an ant who's hidden by a stone doesn't wait, and isn't challenged" {
  var world = showdown(50, 25, wall_at(90, 3), 1)
  run_for(edit world, 20)
  for _ in 0..150 {
    (bodies, ants) = (copy world.bodies, copy world.roster.ants)
    world.step()
    for id, body in world.bodies {
      if body.is_hidden and bodies[id].is_hidden {
        expect world.roster.ants[id].tally == ants[id].tally
      }
    }
  }
}

test "the border follows what the ants believe, and not how many they are" {
  var world = showdown(50, 25, [], 1)
  for id, edit body in world.bodies {
    body.at = vec2(90, 50)
    if id >= 50 {
      for _ in 0..400 { world.roster.keep_waiting(id) }
    }
  }

  advance_all(edit world, 30)
  expect held_in(world).at.x < 89.6
}

// The crowds have just gathered, and each side's ants have all waited alike.
fn gathered(corals: Size, teals: Size, corals_wait: Int, teals_wait: Int) -> World {
  var world = showdown(corals, teals, [], 1)
  for id, edit body in world.bodies {
    body.at = vec2(90, 50)
    for _ in 0..if id < corals { corals_wait } else { teals_wait } { world.roster.keep_waiting(id) }
  }

  world
}

// The tournament a second later.
fn after_a_second(corals: Size, teals: Size, corals_wait: Int, teals_wait: Int) -> World {
  var world = gathered(corals, teals, corals_wait, teals_wait)
  advance_all(edit world, ticks_per_second)
  world
}

test "the same beliefs move a border just as far, whatever the true numbers are" {
  (corals_wait, teals_wait) = each((0, 0), (150, 0), (100, 400))
  few = after_a_second(1, 1, corals_wait, teals_wait)
  for (corals, teals) in [(80, 3), (3, 80), (40, 40)] {
    many = after_a_second(corals, teals, corals_wait, teals_wait)
    expect held_in(many).sides[0].present == corals and held_in(many).sides[1].present == teals
    expect held_in(many).at == held_in(few).at
    expect many.territory.survey() == few.territory.survey()
  }
}

test "a border moves away from the side that has waited longer, and stays put if neither has" {
  expect held_in(after_a_second(3, 80, 150, 0)).at.x.is_near(90.27, 0.02)
  expect held_in(after_a_second(80, 3, 0, 150)).at.x.is_near(89.73, 0.02)
  expect held_in(after_a_second(80, 3, 150, 150)).at == vec2(90, 50)
}

test "over whole ticks, a lopsided tournament stays put while both sides' estimates are even" {
  (corals, teals) = each((80, 3), (3, 80))
  var world = gathered(corals, teals, 0, 0)
  world.tick = 20
  while world.tick < 40 {
    world.step()
    sides = held_in(world).sides
    expect sides[0].odds == 100 and sides[1].odds == 100
    expect held_in(world).at == vec2(90, 50)
  }

  expect held_in(world).sides.sum(side => side.present) > 75
}

// Ants soon change their minds, so this starts afresh for each tick, from one survey to the next.
test "in any tick, the same beliefs move a tournament and its border alike, whatever the numbers" {
  set_time_limit(4m)
  (corals_wait, teals_wait) = each((0, 0), (150, 0), (100, 400))
  (corals, teals) = each((80, 3), (3, 80), (40, 40))
  few = after_a_second(1, 1, corals_wait, teals_wait)
  many = after_a_second(corals, teals, corals_wait, teals_wait)
  for tick in 0..90 {
    (small, large) = (after_tick(few, tick), after_tick(many, tick))
    (expected, held) = (held_in(small), held_in(large))
    expect held.sides[0].present == corals and held.sides[1].present == teals
    expect held.beliefs() == expected.beliefs()
    expect held.at == expected.at and held.route.goal == expected.route.goal
    expect held.lead == expected.lead and large.territory.survey() == small.territory.survey()
  }
}

fn after_tick(take world: World, tick: Size) -> World {
  world.tick = tick
  world.step()
  world
}

test "ants who are hidden have no say, and those who have fled still do" {
  var world = showdown(4, 1, [], 1)
  for edit body in world.bodies { body.at = vec2(90, 50) }
  for _ in 0..204 { world.roster.keep_waiting(1) }
  for _ in 0..400 { world.roster.keep_waiting(2) }
  world.bodies[1].errand = :retreat(Post { tournament: 0, spot: vec2(0.5, 0) })
  world.bodies[2].is_hidden = true
  world.bodies[3].at = vec2(20, 50)

  // Ant 0 puts the odds at 100, and ant 1 at 50. Ant 3 has yet to arrive.
  advance_all(edit world, 1)
  expect held_in(world).sides[0] == Side { colony: :coral, present: 2, hidden: 1, odds: 75 }
}

test "rivals who meet at a border start a tournament there" {
  var world = duel(80, 80, [])
  run_for(edit world, 40)
  expect world.tournaments_held > 0
  expect world.roster.ants.any(ant => ant.duty is :displaying(_))
}

test "a tournament isn't opened away from the border, or on top of another" {
  var world = showdown(5, 5, [], 1)
  expect open(edit world, :coral, :teal, vec2(90, 60)) is none
  world.tournaments.clear()
  expect open(edit world, :coral, :teal, vec2(70, 50)) is none
}

test "everyone goes back to foraging when a tournament ends" {
  var world = showdown(20, 20, [], 1)
  run_for(edit world, 15)
  world.tournaments.clear()
  run_for(edit world, 7)
  expect world.bodies.all(body => body.tournament() != 0)
}

test "a free ant's wait grows by one each tick, however many there really are" {
  var world = showdown(each(1, 10, 60), 0, [], 1)
  for edit body in world.bodies { body.at = vec2(85, 50) }

  // A large crowd would reach as far as ant 0, and a small one wouldn't.
  world.bodies[0].at = vec2(72, 50)
  world.bodies[0].errand = :contend(Post { tournament: 0, spot: vec2(0.9, 0), is_ready: true })
  for tick in 1..ticks_per_second {
    world.step()
    expect world.roster.ants[0].tally.waiting == tick
  }
}

test "a stone hides an ant from the moment that it's laid, even if she's beyond the crowd" {
  var world = showdown(1, 1, [], 1)
  world.bodies[0].at = vec2(each(82, 70), 50)
  world.bodies[0].errand = :contend(Post { tournament: 0, spot: vec2(0.9, 0), is_ready: true })
  expect contest.is_free(world, 0)
  expect hand.apply(edit world, :place_stone(vec2(86, 50))) is none
  expect not contest.is_free(world, 0)

  world.step()
  expect not contest.is_free(world, 0) and world.roster.ants[0].tally.waiting == 0
}

test "the rules hold at every tick of a tournament at a narrow gap" {
  (gap, seed) = each((3.0, 1), (3.0, 2), (3.0, 3), (1.1, 1), (2.0, 2))
  var world = showdown(50, 25, wall_at(90, F32(gap)), seed)
  run_refereed(edit world, 40 * ticks_per_second)
}
