// Who turns when the viewer's handful lands, and who doesn't.
import shading { vec2 }
import ./walls { drag_stones }
import ./world { World, run_for }

// Sums up where every ant is and what she carries, and the honey.
fn fingerprint(world: World) -> Int {
  figures = world.bodies.flat_map(
    body => [body.at.x, body.at.y].map(x => (x * 1000).to_int_clamped())
  )
    + world.roster.ants.map(ant => if ant.has_food { 1 } else { 0 })
    + world.roster.stores.pots.map(honey => Int(honey))
  var sum = 0
  for figure in figures { sum = (sum * 31 + figure) % 1_000_000_007 }
  sum
}

// The fingerprints were taken before handfuls turned heads. The wall leaves the piles' routes
// stale.
test "a desert in which no food is dropped plays out as it always has" {
  set_time_limit(4m)
  (seed, expected) = each((8, 96958089), (1, 692232321))
  var world = World.under_way(u32(seed))
  run_for(edit world, 30)
  drag_stones(edit world, vec2(40, 0), vec2(40, 100))
  run_for(edit world, 30)
  expect fingerprint(world) == expected
}
