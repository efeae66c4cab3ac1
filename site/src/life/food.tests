import shading { vec2 }
import ../hand
import ../walls { drag_stones }
import ../world { duel }

test "nectar goes on falling while a heap of it is walled in" {
  var world = duel(1, 1, [])
  drag_stones(edit world, vec2(160, 0), vec2(180, 20))
  for _ in 0..9 {
    expect hand.apply(edit world, :drop_food(vec2(175, 5))) is none
  }

  for _ in 0..120 { pass_a_second(edit world) }
  expect world.piles.size > 9
}

type Handfuls = Int where 0 <= it <= 24

// The wall cuts off up to a quarter of the field, and no nest. Nobody forages, so the piles add up.
test "whatever is walled off, windfalls keep nine piles where the ants can get them" (
  handfuls: Handfuls,
  depth: u8,
  seed: u8,
) {
  set_time_limit(2m)
  var world = duel(1, 1, [], seed)
  y = 12 + F32(depth) / 11
  drag_stones(edit world, vec2(40, 0), vec2(40, y))
  drag_stones(edit world, vec2(40, y), vec2(180, y))
  for k in 0..handfuls {
    expect hand.apply(edit world, :drop_food(vec2(50 + F32(k) * 5, 4))) is none
  }

  for _ in 0..400 { pass_a_second(edit world) }
  expect world.piles.count((_, pile) => pile.place().y > y or pile.place().x < 40) == 9
  expect world.piles.size == handfuls + 9
}
