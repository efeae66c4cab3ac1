import shading { vec2 }

// A wall from the top of the field to the bottom, with a gap of this width at y = 50.
pub fn wall_at(x: F32, gap: F32) -> List<Stone> {
  var wall = List<Stone>()
  for k in 0..11 {
    offset = gap / 2 + 3 + F32(k) * 4.5
    wall.push(Stone { at: vec2(x, 50 - offset), radius: 3 })
    wall.push(Stone { at: vec2(x, 50 + offset), radius: 3 })
  }

  wall
}

test "a stone hides what's behind it, and nothing else" {
  stones = Stones([Stone { at: vec2(50, 50), radius: 3 }])
  expect stones.hide(vec2(40, 50), vec2(60, 52))
  expect not stones.hide(vec2(40, 54), vec2(60, 54))
  expect not stones.hide(vec2(30, 50), vec2(45, 50))
}

test "nobody squeezes through a wall" (start: u8, slant: i8) {
  stones = Stones(wall_at(90, -1))
  var place = vec2(84, 2 + F32(start) * 0.37)
  for _ in 0..100 {
    place = stones.walk(place, place + vec2(0.4, F32(slant) / 400))
    expect not stones.any_within(place, 0)
  }

  expect place.x < 90
}

test "there's open sand beside a wall" {
  stones = Stones(wall_at(90, -1))
  place = stones.open_sand_near(vec2(90, 30))
  expect not stones.any_within(place, 0.4) and distance(place, vec2(90, 30)) < 5
}

test "a stone covers just the cells that are too near it, or a plug between it and an edge" (
  x: u8,
  y: u8,
) {
  stone = Stone { at: vec2(F32(x) * 0.73 - 3, F32(y) * 0.42 - 3), radius: 3.3 }
  stones = Stones([stone])
  plugs = gaps.cracks_at_edges(stone).map(at => Stone { at, radius: 1 })
  if field.keep_inside(stone.at, 4.8) == stone.at { expect plugs.is_empty() }

  obstacles = plugs + [stone]
  for cell in 0..field.cell_count {
    is_near = obstacles.any(near => near.is_within(field.center_of(cell), clearance + 0.1))
    expect stones.covers(cell) == is_near
  }
}
