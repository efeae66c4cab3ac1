import shading { vec2 }
import ../testing/walls { wall_at }

test "nobody squeezes through a wall" (start: u8, slant: i8) {
  stones = Stones(wall_at(90, -1))
  var place = vec2(84, 2 + F32(start) * 0.37)
  for _ in 0..100 {
    place = end_of_step(place, place + vec2(0.4, F32(slant) / 400), stones)
    expect not stones.any_stone_within(place, 0)
  }

  expect place.x < 90
}
