import ../testing/play { run_for }

test "every desert opens with Teal facing Coral in the gap" {
  var world = World(u32(each(1..9)))
  gap = world.tournaments.get(0) else panic("there's no tournament")
  expect gap.includes(:teal) and world.stones.any_stone_within(gap.at, 3.5)

  run_for(edit world, 20)
  expect world.tournaments.any((_, held) => held.includes(:teal) and held.sides[0].hidden > 5)
}
