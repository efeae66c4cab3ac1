import random
import shading { vec2 }
import ../testing/plain_walk { plain_walk }
import ../testing/walls { wall_at }
import ./chance { between, scatter }
import ./shoves { open_sand_near }
import ./steps { end_of_step }

test "on open sand a walk is a straight line, and it may be just as long as the limit" {
  stones = Stones([])
  expect walk_within(15, vec2(50, 50), vec2(59, 62), stones) == 15.0
  expect walk_within(15, vec2(50, 50), vec2(59, 62.01), stones) is none
  expect walk_within(0, vec2(50, 50), vec2(50, 50), stones) == 0.0
}

// Two tangents of 4.87 units, and an arc of 4.36 that's half a unit out from the stone.
test "a walk goes around a stone" {
  stones = Stones([Stone { at: vec2(50, 50), radius: 3 }])
  expect walk_within(15, vec2(44, 50), vec2(56, 50), stones)?.is_near(14.1, 0.15) == true
  expect walk_within(13.9, vec2(44, 50), vec2(56, 50), stones) is none
}

test "a walk goes through a gap that's a unit wide, but not through a crack or off the field" {
  expect walk_within(15, vec2(85, 47), vec2(95, 47), Stones(wall_at(90, 1))) is not none
  expect walk_within(15, vec2(85, 50), vec2(95, 50), Stones(wall_at(90, 0.9))) is none
  expect walk_within(11, vec2(86, 1), vec2(94, 1), Stones([Stone { at: vec2(90, 2), radius: 3 }]))
    is none
  expect walk_within(9, vec2(86, 1), vec2(94, 1), Stones([Stone { at: vec2(90, 2.5), radius: 2 }]))
    is none
}

// The walker is first pushed about, so she may start wedged between two stones.
test "a walk is no shorter than one that grazes the stones, and no longer than one that gives them room" (
  seed: u32,
) {
  var rng = random.new(seed)
  stones = Stones(List.filled_by(rng.between(1, 6), _ => Stone {
    at: vec2(90, 50) + scatter(edit rng, 10),
    radius: between(edit rng, 1.6, 4.2),
  }))

  to = open_sand_near(vec2(90, 50), stones)
  for _ in 0..10 {
    start = open_sand_near(to + scatter(edit rng, 14), stones)
    var from = start
    for _ in 0..rng.below(20) {
      from = end_of_step(from, from + field.toward(from, to) * 0.2, stones)
    }

    roomy = distance(from, start) + plain_walk(start, to, stones.all, 0.5)
    match walk_within(15, from, to, stones) {
      some(length) =>
        expect plain_walk(from, to, stones.all, 0) - 0.05 <= length <= min(roomy + 0.2, 15)
      none => expect roomy > 14.8
    }
  }
}
