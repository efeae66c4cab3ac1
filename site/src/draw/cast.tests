import ../testing/play { play_turn, run_for }
import ../testing/scenes { put_below, showdown, teal_of }
import ./light { Shot }

fn height_of(figure: Figure) -> F32 {
  shot = Shot { seconds: 0, pixel: 0.1 }
  heights = List.filled_by(ants.limbs_each, k => figure.limb(k, shot)?.to.z else 0)
  heights.max() else 0
}

test "an ant in a ring stands more than twice as tall as a forager" {
  var world = showdown(20, 20, [], 1)
  forager = figures_of(world, 0).last() else panic("there are no ants")
  run_for(edit world, 15)

  rings = marks_of(world, 1, none).filter(mark => mark.kind == :display and mark.amount == 1)
  tall = figures_of(world, 1).filter(figure => height_of(figure) > 2 * height_of(forager))
  expect rings.size > 3
  expect rings.all(ring => tall.count(figure => field.distance(figure.at, ring.at) < 1.3) >= 2)
}

test "an alarm spreads from a nest when a runner gets there, and dies away" {
  var world = showdown(1, 1, [], 1)
  (world.last_alarms[Int(Colony.teal)], world.tick) = (100, 118)
  alarm = marks_of(world, 0, none)[0]
  expect alarm.kind == :alarm
    and alarm.at == world.territory.nest(:teal)
    and alarm.amount.is_near(0.5, 0.01)

  world.tick = 140
  expect marks_of(world, 0, none).is_empty()
}

test "a sleeper isn't drawn, and has no ring though she's followed" {
  var world = teal_of(63, 0)
  expect figures_of(world, 0).count(figure => figure.belly == 0) == 63
  expect marks_of(world, 0, 62).size == 1

  put_below(edit world, :teal, 2)
  expect figures_of(world, 0).count(figure => figure.belly == 0) == 61
  expect marks_of(world, 0, 62).is_empty()
}

test "each egg has a place of its own at her nest, and keeps it while others are laid and hatch" {
  var world = teal_of(60, 0), before = List<Limb>()
  for turn in 1..=25 {
    play_turn(edit world, 400)
    shown = eggs_of(world)
    expect shown.size == min(turn, 10) and shown[..shown.size - 1] == before[before.size / 10..]
    for egg in shown {
      expect field.distance(egg.to.xy(), world.territory.nest(:teal)) < 6
      expect shown.count(other => field.distance(other.from.xy(), egg.from.xy()) < 1) == 1
    }

    before = shown
  }
}

fn gaster_of_last(world: World) -> F32 {
  figure = figures_of(world, 0).last() else panic("there are no ants")
  figure.limb(17, Shot { seconds: 0, pixel: 0.1 })?.radius else panic("she has no gaster")
}

test "a hatchling looks smaller for her first twenty seconds" {
  grown = gaster_of_last(teal_of(60, 0))
  var world = teal_of(60, 0)
  play_turn(edit world, 300)
  for _ in 0..10 { play_turn(edit world, 100) }
  expect world.bodies.size == 61 and gaster_of_last(world) < grown * 0.7

  world.tick += 19 * 30
  expect gaster_of_last(world) < grown * 0.7
  world.tick += 29
  expect gaster_of_last(world) < grown
  world.tick += 1
  expect gaster_of_last(world).is_near(grown, 0.0001)
}
