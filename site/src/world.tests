import shading { vec2 }
import ./ground/stones { Stone }

pub fn run_for(edit world: World, seconds: Int) {
  for _ in 0..seconds * ticks_per_second { world.step() }
}

// Coral is on the left and Teal is on the right. The other two nests are empty, and each is shut in
// a corner by a stone.
pub fn duel(corals: Size, teals: Size, stones: [Stone], seed: Int = 1) -> World {
  nests = [vec2(45, 50), vec2(1, 1), vec2(179, 99), vec2(135, 50)]
  plugs = [Stone { at: nests[1], radius: 4 }, Stone { at: nests[2], radius: 4 }]
  var world = World.empty(Layout { nests, stones: stones + plugs }, random.new(seed))
  world.populate(List.filled(corals, Colony.coral) + List.filled(teals, Colony.teal))
  world
}

test "a seed always plays out the same way" {
  var first = World(7), second = World(7)
  run_for(edit first, 3)
  run_for(edit second, 3)
  expect first.bodies == second.bodies and first.bodies != World(7).bodies
}
