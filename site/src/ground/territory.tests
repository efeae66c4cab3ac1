import shading { vec2 }
import ../testing/walls { wall_at }

// Coral is on the left and Teal is on the right. The other two are out of the way, in the corners.
const nests: [Vec2; 4] = [vec2(50, 50), vec2(3, 3), vec2(177, 97), vec2(130, 50)]

fn bent_through(place: Vec2, stones: Stones) -> Territory {
  var territory = Territory(nests, stones)
  route = Route(place, stones)
  for _ in 0..200 { territory.bend_border(:coral, :teal, route) }
  territory
}

test "a border begins halfway between two nests" {
  territory = Territory(nests, Stones([]))
  expect territory.holder_at(vec2(88, 50)) == :coral and territory.holder_at(vec2(92, 50)) == :teal
  expect territory.trespass(:coral, vec2(100, 50)).is_near(10, 1.5)
  expect territory.cells_held().sum() == field.cell_count
}

test "a border bends to pass through a place, and stays put far from it" {
  territory = bent_through(vec2(105, 50), Stones([]))
  expect territory.holder_at(vec2(103, 50)) == :coral
    and territory.holder_at(vec2(108, 50)) == :teal
  expect territory.holder_at(vec2(93, 5)) == :teal
}

test "a bend doesn't reach through a wall" {
  stones = Stones(wall_at(90, 3))
  (before, after) = (Territory(nests, stones), bent_through(vec2(96, 15), stones))
  (near_side, far_side) = (field.cell_at(vec2(96, 10)), field.cell_at(vec2(84, 15)))
  expect after.pulls(near_side) != before.pulls(near_side)
  expect after.pulls(far_side) == before.pulls(far_side)
}

test "a colony keeps the sand around its nest, however hard it's pushed" {
  territory = bent_through(vec2(119, 50), Stones([]))
  for x in 123..138 { expect territory.holder_at(vec2(F32(x), 50)) == :teal }
}

test "a forgotten border creeps back" {
  var territory = bent_through(vec2(105, 50), Stones([]))
  territory.forget(2000)
  expect territory.holder_at(vec2(93, 50)) == :teal
}
