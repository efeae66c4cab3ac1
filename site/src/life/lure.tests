// Who turns when the viewer's handful lands, and who doesn't.
import random
import shading { direction, vec2 }
import ../ground/chance { anywhere, scatter }
import ../ground/stones { Stone }
import ../hand { Refusal }
import ../portrait { Portrait }
import ../testing/plain_walk { plain_walk }
import ../testing/play { drop_at, run_for }
import ../testing/scenes { ant_at, ant_ids, duel, first_desert, put_below, showdown, teal_of }
import ../testing/walls { drag_wall, ring_around }
import ./body { Errand }

// This is on Teal's sand, with room all around it.
const spot: Vec2 = vec2(130, 25)

fn put(edit world: World, id: Int, at: Vec2, errand: Errand) {
  world.bodies[id] = Body { ..Body(at, vec2(-1, 0)), errand }
}

// One Teal ant is at the spot, on her way to Coral's border.
fn scout_among(stones: [Stone]) -> World {
  var world = duel(0, 1, stones)
  put(edit world, 0, spot, :scout(:coral))
  world
}

// One Teal ant is at the spot, and is going for pile 0, which has landed already.
fn fetcher_of(pile_at: Vec2) -> World {
  var world = duel(0, 1, [])
  _ = drop_at(edit world, pile_at)
  world.step()
  put(edit world, 0, spot, :fetch(0))
  world
}

fn errand_after_a_tick(edit world: World) -> Errand {
  world.step()
  world.bodies[0].errand
}

fn card_of(world: World, id: Int) -> Str { Portrait.of(world, id).activity.words }

test "an ant on her way to a far pile turns for a handful 14 units behind her, but not 17" {
  (behind, source) = each((14, 1), (17, 0))
  var world = fetcher_of(spot + vec2(0, 40))
  world.bodies[0].heading = vec2(0, 1)
  _ = drop_at(edit world, spot - vec2(0, F32(behind)))
  expect errand_after_a_tick(edit world) == :fetch(source)

  // She sips, carries a drop home and comes back.
  for errand in [Errand.carry_home(source), :fetch(source)] {
    while world.bodies[0].errand != errand and world.tick < 2000 { world.step() }
    expect world.bodies[0].errand == errand
    expect world.roster.stores.left_in(source) == 69
      and world.roster.stores.left_in(1 - source) == 70
  }
}

test "a handful reaches 15 units in every direction, and no farther" {
  way = direction(F32(each(0..16)) * 0.4)
  var near = scout_among([]), far = copy near
  _ = drop_at(edit near, spot + way * 14.99)
  _ = drop_at(edit far, spot + way * 15.01)
  expect errand_after_a_tick(edit near) == :fetch(0)
  expect errand_after_a_tick(edit far) == :scout(:coral)
}

test "a scout and an ant who's looking for food both turn, and one who has a drop delivers it" {
  var world = duel(0, 3, [])
  put(edit world, 0, spot + vec2(12, 0), :scout(:coral))
  put(edit world, 1, spot - vec2(12, 0), :roam)
  put(edit world, 2, spot + vec2(0, 3), :carry_home(none))
  expect world.roster.gather(2, world.roster.drop_food(1))
  _ = drop_at(edit world, spot)
  world.step()
  expect card_of(world, 0) == "Fetching nectar" and card_of(world, 1) == "Fetching nectar"

  while world.roster.ants[2].has_food and world.tick < 600 {
    expect card_of(world, 2) == "Carrying nectar home"
    world.step()
  }

  expect not world.roster.ants[2].has_food
  expect field.distance(world.bodies[2].at, world.territory.nest(:teal)) < 4
}

test "she keeps to a pile that's five units off, unless the handful is nearer" {
  (away, chosen) = each((8, 0), (5, 0), (3, 1))
  var world = fetcher_of(spot - vec2(5, 0))
  _ = drop_at(edit world, spot + vec2(F32(away), 0))
  expect errand_after_a_tick(edit world) == :fetch(chosen)
}

test "she doesn't keep to a nearer pile that has run out, or that's a longer walk" {
  var world = fetcher_of(spot - vec2(0, 10))
  if each(true, false) {
    for _ in 0..70 { expect world.roster.gather(0, 0) and world.roster.deliver(0) }
  } else {
    drag_wall(edit world, [spot + vec2(-8, -5), spot + vec2(8, -5)])
  }

  _ = drop_at(edit world, spot + vec2(12, 0))
  expect errand_after_a_tick(edit world) == :fetch(1)
}

// It runs down the field, five units to the right of the spot.
fn wall_of(count: Size) -> List<Stone> {
  List.filled_by(count, k => Stone {
    at: spot + vec2(5, (F32(k) - F32(count - 1) / 2) * 3.6),
    radius: 2,
  })
}

fn pen_around(center: Vec2) -> List<Stone> {
  ring_around(center, 5, 12)[..12].map(at => Stone { at, radius: 2 })
}

// The walks are about 11, 13, 16 and 30 units.
test "a handful that's ten units off behind stones draws her only if the walk is short enough" {
  (count, is_drawn) = each((1, true), (2, true), (3, false), (7, false))
  var world = scout_among(wall_of(count))
  _ = drop_at(edit world, spot + vec2(10, 0))
  expect errand_after_a_tick(edit world) == if is_drawn { :fetch(0) } else { :scout(:coral) }
}

test "a handful that a ring of stones shuts in draws nobody" {
  var world = scout_among(pen_around(spot + vec2(10, 0)))
  _ = drop_at(edit world, spot + vec2(10, 0))
  expect errand_after_a_tick(edit world) == :scout(:coral)
}

fn expect_her_to_fetch(edit world: World, from: Vec2, handful: Vec2) {
  put(edit world, 0, from, :roam)
  _ = drop_at(edit world, handful)
  while not world.roster.ants[0].has_food and world.tick < 600 {
    expect errand_after_a_tick(edit world) is :fetch(0) | :carry_home(_)
  }

  expect world.roster.stores.left_in(0) == 69
}

test "an ant who's deep in a nook between stones is drawn, and gets there" {
  var world = scout_among([
    Stone { at: vec2(141.97, 65.51), radius: 2.91 },
    Stone { at: vec2(149.92, 61.03), radius: 2.81 },
    Stone { at: vec2(153.89, 66.73), radius: 3.37 },
  ])
  expect_her_to_fetch(edit world, vec2(150.625, 64.375), vec2(145.62, 60.87))
}

test "a handful that's deep in a nook draws her, and she gets there" {
  var world = scout_among([
    Stone { at: vec2(121.584, 34.275), radius: 3.388 },
    Stone { at: vec2(116.249, 32.518), radius: 2.739 },
    Stone { at: vec2(123.006, 29.763), radius: 3.057 },
  ])
  expect_her_to_fetch(edit world, vec2(110.1, 30.96), vec2(119.375, 30.625))
}

test "the walk is to where the handful comes to rest" {
  (stone_x, tap_x, is_drawn) = each((17.0, 15.5, true), (12.0, 14.5, false))
  var world = scout_among([Stone { at: spot + vec2(F32(stone_x), 0), radius: 3.5 }])
  _ = drop_at(edit world, spot + vec2(F32(tap_x), 0))
  expect errand_after_a_tick(edit world) == if is_drawn { :fetch(0) } else { :scout(:coral) }
}

// Older piles are ahead of the handful in the queue for new routes.
test "stones that are laid or lifted later in the same pause count" {
  is_laying = each(true, false)
  var world = scout_among(if is_laying { [] } else { pen_around(spot + vec2(10, 0)) })
  for _ in 0..3 { _ = drop_at(edit world, vec2(20, 80)) }
  handful = drop_at(edit world, spot + vec2(10, 0))
  if is_laying {
    drag_wall(edit world, [spot + vec2(5, -12), spot + vec2(5, 12)])
  } else {
    expect hand.apply(edit world, :lift_stone(spot + vec2(5, 0))) is none
    expect hand.apply(edit world, :lift_stone(spot + vec2(5.7, 2.5))) is none
  }

  expect errand_after_a_tick(edit world) == if is_laying { :scout(:coral) } else { :fetch(handful) }
}

test "a handful on a border draws a scout from each side" {
  var world = duel(1, 1, [])
  put(edit world, 0, vec2(80, 50), :scout(:teal))
  put(edit world, 1, vec2(100, 50), :scout(:coral))
  _ = drop_at(edit world, vec2(90, 50))
  world.step()
  expect world.bodies.all(body => body.errand == :fetch(0))
}

// Pile 0 is on her own side, and the handful is nearer.
test "she leaves alone a handful that's too deep in a rival's sand" {
  (x, chosen) = each((81, 1), (77, 0))
  var world = fetcher_of(vec2(120, 50))
  world.bodies[0].at = vec2(91, 50)
  _ = drop_at(edit world, vec2(F32(x), 50))
  expect errand_after_a_tick(edit world) == :fetch(chosen)
}

test "an ant who's cut off goes for a handful at her feet, unless it's too deep in a rival's sand" {
  set_time_limit(2m)
  var world = first_desert()
  drag_wall(edit world, [vec2(40, 0), vec2(40, 100)])
  run_for(edit world, 60)
  for (place, is_drawn) in [(vec2(25.2, 32.4), false), (vec2(23.1, 2.7), true)] {
    id = ant_at(world, place)
    expect card_of(world, id) == "Cut off from her nest"
    expect world.roster.ants[id].colony == :coral and not world.roster.ants[id].has_food

    var fed = copy world
    handful = drop_at(edit fed, place)
    fed.step()
    expect (fed.bodies[id].errand == :fetch(handful)) == is_drawn
  }
}

test "of two handfuls that are dropped in a pause, she goes for the nearer as play resumes" {
  (first, second, nearer) = each((12, 6, 1), (6, 12, 0))
  var world = scout_among([])
  before = copy world.bodies
  _ = drop_at(edit world, spot + vec2(F32(first), 0))
  _ = drop_at(edit world, spot + vec2(0, F32(second)))
  expect world.bodies == before
  expect errand_after_a_tick(edit world) == :fetch(nearer)
}

test "a handful that's refused draws nobody" {
  var world = scout_among([])
  for _ in 0..24 { _ = drop_at(edit world, vec2(20, 80)) }
  expect hand.apply(edit world, :drop_food(spot + vec2(5, 0))) == Refusal.too_much_food
  expect errand_after_a_tick(edit world) == :scout(:coral)
}

test "wild nectar doesn't draw a scout" {
  var world = duel(0, 1, [])
  while world.piles.all((_, pile) => pile.at.x < 100) { food.drop_windfall(edit world) }
  windfall = world.piles.value_at(world.piles.size - 1).at
  put(edit world, 0, windfall + vec2(5, 0), :scout(:coral))
  expect errand_after_a_tick(edit world) == :scout(:coral)
}

test "a scout walks past a handful that landed while she was far from it" {
  var world = duel(0, 1, [])
  put(edit world, 0, vec2(135, 50), :scout(:coral))
  _ = drop_at(edit world, vec2(105, 50))
  while world.bodies[0].at.x > 100 { expect errand_after_a_tick(edit world) == :scout(:coral) }
  expect world.bodies[0].at.y.is_near(50, 5)
}

test "ants who have been called stay at their tournament" {
  var world = showdown(5, 5, [], 1)
  run_for(edit world, 15)
  var unfed = copy world
  _ = drop_at(edit world, vec2(90, 50))
  called = ant_ids(world).filter(id => world.roster.ants[id].is_called())
  expect called.count(id => field.distance(world.bodies[id].at, vec2(90, 50)) < 15) > 4

  world.step()
  unfed.step()
  expect called.all(id => world.bodies[id].errand == unfed.bodies[id].errand)
}

test "a sleeper sleeps on, and an ant on her way home to sleep turns unless she has a drop" {
  var world = teal_of(63, 0)
  put_below(edit world, :teal, 1)
  nest = world.territory.nest(:teal)
  put(edit world, 0, nest + vec2(8, 0), :turn_in(none))
  put(edit world, 1, nest - vec2(8, 0), :turn_in(none))
  expect world.roster.gather(1, world.roster.drop_food(1))
  _ = drop_at(edit world, nest + vec2(0, 5))
  world.step()
  expect [0, 1, 62].map(id => card_of(world, id))
    == ["Fetching nectar", "Going home to sleep", "Asleep in the nest"]
}

// ## Against a plain model

// The shortest that her walk could be said to be, and the longest.
fn walk_between(world: World, from: Vec2, to: Vec2) -> (F32, F32) {
  straight = field.distance(from, to)
  if straight > 16 { return (straight, 1000) }
  stones = world.stones.all.filter(stone => stone.is_within(from.mix(to, 0.5), 9))
  (plain_walk(from, to, stones, 0) - 0.05, plain_walk(from, to, stones, 0.5) + 0.2)
}

fn may_go_for(world: World, id: Int, pile: Int) -> Bool {
  ant = world.roster.ants[id]
  ant.duty == :foraging
    and not ant.has_food
    and world.roster.stores.left_in(pile) > 0
    and world.territory.trespass(ant.colony, world.piles[pile].at) < 11
}

fn check_ant(world: World, id: Int, was: Body, handfuls: [Int]) {
  walk_to_pile = if was.errand is :fetch(own) and may_go_for(world, id, own) {
    walk_between(world, was.at, world.piles[own].at).1
  } else {
    F32(1000)
  }

  now = world.bodies[id]
  if now != was {
    :fetch(chosen) = now.errand else panic("she has turned to something else")
    expect handfuls.has(chosen) and may_go_for(world, id, chosen)
    expect walk_between(world, was.at, world.piles[chosen].at).0 <= min(15, walk_to_pile)
  }

  for handful in handfuls {
    longest = walk_between(world, was.at, world.piles[handful].at).1
    if longest > 15 or not may_go_for(world, id, handful) { continue }
    :fetch(chosen) = now.errand else panic("she hasn't turned")
    expect may_go_for(world, id, chosen)
    expect walk_between(world, was.at, world.piles[chosen].at).0 <= longest
  }
}

// Each pause has a few stones and handfuls, close together and in any order.
test "in a busy desert, each ant goes for the nearest of her pile and the handfuls in reach" (
  seed: u32,
) {
  set_time_limit(4m)
  var world = World(seed), rng = random.new(seed), times_turned = 0
  for _ in 0..5 {
    run_for(edit world, 2)
    (middle, older) = (anywhere(edit rng, 30), world.piles.keys())
    for _ in 0..6 {
      place = middle + scatter(edit rng, 12)
      _ = hand.apply(
        edit world,
        if rng.chance(0.4) { :drop_food(place) } else { :place_stone(place) },
      )
    }

    var landed = copy world
    landed.tick += 1
    turn_heads(edit landed)
    handfuls = world.piles.keys().filter(pile => not older.has(pile))
    for id, was in world.bodies {
      check_ant(landed, id, was, handfuls)
      if landed.bodies[id] != was { times_turned += 1 }
    }
  }

  expect times_turned > 0
}
