import shading { vec2 }
import ../hand
import ../walls { drag_stones }
import ../world { duel }

test "nectar goes on falling while a heap of it is walled in" {
  var world = duel(1, 1, [])
  drag_stones(edit world, vec2(160, 0), vec2(180, 20))
  for _ in 0..9 {
    expect hand.apply(edit world, :drop_food(vec2(175, 5))) is none
  }

  for _ in 0..120 { pass_a_second(edit world) }
  expect world.piles.size > 9
}
