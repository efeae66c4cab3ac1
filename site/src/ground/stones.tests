import shading { vec2 }

test "a stone hides what's behind it, and nothing else" {
  stones = Stones([Stone { at: vec2(50, 50), radius: 3 }])
  expect stones.hide(vec2(40, 50), vec2(60, 52))
  expect not stones.hide(vec2(40, 54), vec2(60, 54))
  expect not stones.hide(vec2(30, 50), vec2(45, 50))
}

test "a stone covers just the cells that are too near it, or a plug between it and an edge" (
  x: u8,
  y: u8,
) {
  stone = Stone { at: vec2(F32(x) * 0.73 - 3, F32(y) * 0.42 - 3), radius: 3.3 }
  stones = Stones([stone])
  plugs = gaps.cracks_at_edges(stone).map(at => Stone { at, radius: 1 })
  if field.keep_inside(stone.at, 4.8) == stone.at { expect plugs.is_empty() }

  obstacles = plugs + [stone]
  for cell in 0..field.cell_count {
    is_near = obstacles.any(near => near.is_within(field.center_of(cell), 0.6))
    expect stones.is_cell_closed(cell) == is_near
  }
}
