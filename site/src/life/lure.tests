import random
import ../ground/chance { anywhere, scatter }
import ../hand
import ../testing/plain_walk { plain_walk }
import ../testing/play { run_for }

// The shortest that her walk could be said to be, and the longest.
fn walk_between(world: World, from: Vec2, to: Vec2) -> (F32, F32) {
  straight = field.distance(from, to)
  if straight > 16 { return (straight, 1000) }
  stones = world.stones.all.filter(stone => stone.is_within(from.mix(to, 0.5), 9))
  (plain_walk(from, to, stones, 0) - 0.05, plain_walk(from, to, stones, 0.5) + 0.2)
}

fn may_go_for(world: World, id: Int, pile: Int) -> Bool {
  ant = world.roster.ants[id]
  ant.duty == :foraging
    and not ant.has_food
    and world.roster.stores.left_in(pile) > 0
    and world.territory.trespass(ant.colony, world.piles[pile].at) < 11
}

fn check_ant(world: World, id: Int, was: Body, handfuls: [Int]) {
  walk_to_pile = if was.errand is :fetch(own) and may_go_for(world, id, own) {
    walk_between(world, was.at, world.piles[own].at).1
  } else {
    F32(1000)
  }

  now = world.bodies[id]
  if now != was {
    :fetch(chosen) = now.errand else panic("she has turned to something else")
    expect handfuls.has(chosen) and may_go_for(world, id, chosen)
    expect walk_between(world, was.at, world.piles[chosen].at).0 <= min(15, walk_to_pile)
  }

  for handful in handfuls {
    longest = walk_between(world, was.at, world.piles[handful].at).1
    if longest > 15 or not may_go_for(world, id, handful) { continue }
    :fetch(chosen) = now.errand else panic("she hasn't turned")
    expect may_go_for(world, id, chosen)
    expect walk_between(world, was.at, world.piles[chosen].at).0 <= longest
  }
}

// Each pause has a few stones and handfuls, close together and in any order.
test "in a busy desert, each ant goes for the nearest of her pile and the handfuls in reach" (
  seed: u32,
) {
  set_time_limit(4m)
  var world = World(seed), rng = random.new(seed), times_turned = 0
  for _ in 0..5 {
    run_for(edit world, 2)
    (middle, older) = (anywhere(edit rng, 30), world.piles.keys())
    for _ in 0..6 {
      place = middle + scatter(edit rng, 12)
      _ = hand.apply(
        edit world,
        if rng.chance(0.4) { :drop_food(place) } else { :place_stone(place) },
      )
    }

    var landed = copy world
    landed.tick += 1
    turn_heads(edit landed)
    handfuls = world.piles.keys().filter(pile => not older.has(pile))
    for id, was in world.bodies {
      check_ant(landed, id, was, handfuls)
      if landed.bodies[id] != was { times_turned += 1 }
    }
  }

  expect times_turned > 0
}
