import random
import shading { vec2 }
import ../testing/plain_walk { plain_walk }
import ../testing/walls { wall_at }
import ./chance { between, scatter }

test "a stone hides what's behind it, and nothing else" {
  stones = Stones([Stone { at: vec2(50, 50), radius: 3 }])
  expect stones.hide(vec2(40, 50), vec2(60, 52))
  expect not stones.hide(vec2(40, 54), vec2(60, 54))
  expect not stones.hide(vec2(30, 50), vec2(45, 50))
}

test "nobody squeezes through a wall" (start: u8, slant: i8) {
  stones = Stones(wall_at(90, -1))
  var place = vec2(84, 2 + F32(start) * 0.37)
  for _ in 0..100 {
    place = stones.walk(place, place + vec2(0.4, F32(slant) / 400))
    expect not stones.any_stone_within(place, 0)
  }

  expect place.x < 90
}

test "there's open sand beside a wall" {
  stones = Stones(wall_at(90, -1))
  place = stones.open_sand_near(vec2(90, 30))
  expect not stones.any_stone_within(place, 0.4) and distance(place, vec2(90, 30)) < 5
}

test "a stone covers just the cells that are too near it, or a plug between it and an edge" (
  x: u8,
  y: u8,
) {
  stone = Stone { at: vec2(F32(x) * 0.73 - 3, F32(y) * 0.42 - 3), radius: 3.3 }
  stones = Stones([stone])
  plugs = gaps.cracks_at_edges(stone).map(at => Stone { at, radius: 1 })
  if field.keep_inside(stone.at, 4.8) == stone.at { expect plugs.is_empty() }

  obstacles = plugs + [stone]
  for cell in 0..field.cell_count {
    is_near = obstacles.any(near => near.is_within(field.center_of(cell), 0.6))
    expect stones.is_cell_closed(cell) == is_near
  }
}

test "on open sand a walk is a straight line, and it may be just as long as the limit" {
  stones = Stones([])
  expect stones.walk_within(15, vec2(50, 50), vec2(59, 62)) == 15.0
  expect stones.walk_within(15, vec2(50, 50), vec2(59, 62.01)) is none
  expect stones.walk_within(0, vec2(50, 50), vec2(50, 50)) == 0.0
}

// Two tangents of 4.87 units, and an arc of 4.36 that's half a unit out from the stone.
test "a walk goes around a stone" {
  stones = Stones([Stone { at: vec2(50, 50), radius: 3 }])
  expect stones.walk_within(15, vec2(44, 50), vec2(56, 50))?.is_near(14.1, 0.15) == true
  expect stones.walk_within(13.9, vec2(44, 50), vec2(56, 50)) is none
}

test "a walk goes through a gap that's a unit wide, but not through a crack or off the field" {
  expect Stones(wall_at(90, 1)).walk_within(15, vec2(85, 47), vec2(95, 47)) is not none
  expect Stones(wall_at(90, 0.9)).walk_within(15, vec2(85, 50), vec2(95, 50)) is none
  expect Stones([Stone { at: vec2(90, 2), radius: 3 }]).walk_within(11, vec2(86, 1), vec2(94, 1))
    is none
  expect Stones([Stone { at: vec2(90, 2.5), radius: 2 }]).walk_within(9, vec2(86, 1), vec2(94, 1))
    is none
}

// The walker is first pushed about, so she may start wedged between two stones.
test "a walk is no shorter than one that grazes the stones, and no longer than one that gives them room" (
  seed: u32,
) {
  var rng = random.new(seed)
  stones = Stones(List.filled_by(rng.between(1, 6), _ => Stone {
    at: vec2(90, 50) + scatter(edit rng, 10),
    radius: between(edit rng, 1.6, 4.2),
  }))

  to = stones.open_sand_near(vec2(90, 50))
  for _ in 0..10 {
    start = stones.open_sand_near(to + scatter(edit rng, 14))
    var from = start
    for _ in 0..rng.below(20) { from = stones.walk(from, from + toward(from, to) * 0.2) }
    roomy = distance(from, start) + plain_walk(start, to, stones.all, 0.5)
    match stones.walk_within(15, from, to) {
      some(length) =>
        expect plain_walk(from, to, stones.all, 0) - 0.05 <= length <= min(roomy + 0.2, 15)
      none => expect roomy > 14.8
    }
  }
}
