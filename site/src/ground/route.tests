import ../testing/walls { wall_at }
import ./steps { end_of_step }
import ./stones { Stone }

test "on open sand, a walk is nearly as short as a straight line" (column: u8, row: u8) {
  cell = Int(row) % rows * columns + Int(column) % columns
  straight = field.distance(field.center_of(cell), vec2(60, 40))
  expect Route(vec2(60, 40), Stones([])).length_at(cell).is_near(straight, 2)
}

test "following a route leads through the gap in a wall" {
  stones = Stones(wall_at(90, 3))
  route = Route(vec2(120, 10), stones)
  var place = vec2(60, 10)
  expect route.is_open_from(place, stones) and route.length_from(place).is_near(102, 4)

  for _ in 0..400 {
    place = end_of_step(place, place + route.direction_from(place) * 0.3, stones)
  }

  expect field.distance(place, route.goal) < 1
}

test "a wall with no gap closes the route" {
  stones = Stones(wall_at(90, -1))
  route = Route(vec2(120, 10), stones)
  expect not route.is_open_from(vec2(60, 10), stones) and route.is_open_from(vec2(100, 90), stones)
}

test "a goal that's tucked between two stones can be reached" {
  stones = Stones(wall_at(90, -1))
  for tenths in 200..300 {
    goal = end_of_step(vec2(85, F32(tenths) / 10), vec2(87.5, F32(tenths) / 10), stones)
    expect Route(goal, stones).is_open_from(vec2(60, 10), stones)
  }
}

test "a gap that's as wide as an ant is long opens the route" {
  stones = Stones(wall_at(90, 2))
  expect Route(vec2(120, 10), stones).is_open_from(vec2(60, 10), stones)
}

test "nobody slips through a crack that closes the route" {
  stones = Stones(wall_at(90, 0.8))
  expect not Route(vec2(120, 10), stones).is_open_from(vec2(60, 10), stones)

  var place = vec2(84, 50)
  for _ in 0..100 { place = end_of_step(place, place + vec2(0.2, 0), stones) }
  expect place.x < 90
}

type Turns = Int where 1 <= it <= 8

// Each wall starts at the other edge from the last, and stops short of the far one.
test "a route is open through a maze of any length, until its last gap is shut" (turns: Turns) {
  var maze = List<Stone>(), last_gap = Vec2.zero()
  for wall in 0..turns {
    (x, start, way) = (20 + F32(wall) * 18, F32(wall % 2) * 100, 1 - F32(wall % 2) * 2)
    for k in 0..15 {
      maze.push(Stone { at: vec2(x, start + way * F32(k) * 6.4), radius: 3.5 })
    }

    last_gap = vec2(x, start + way * 96)
  }

  (from, stones) = (vec2(5, 5), Stones(maze))
  route = Route(vec2(175, 50), stones)
  expect route.is_open_from(from, stones)

  var place = from
  for _ in 0..4000 {
    place = end_of_step(place, place + route.direction_from(place) * 0.3, stones)
  }

  expect field.distance(place, route.goal) < 1

  shut = Stones(maze + [Stone { at: last_gap, radius: 3.5 }])
  expect not Route(route.goal, shut).is_open_from(from, shut)
}
