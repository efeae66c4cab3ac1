import random
import shading { vec2 }
import ../ground/stones { Stone }
import ../hand
import ../testing/scenes { duel }
import ../testing/walls { drag_wall }

test "nectar goes on falling while a heap of it is walled in" {
  var world = duel(1, 1, [])
  drag_wall(edit world, [vec2(160, 0), vec2(180, 20)])
  for _ in 0..9 {
    expect hand.apply(edit world, :drop_food(vec2(175, 5))) is none
  }

  for _ in 0..120 { pass_a_second(edit world) }
  expect world.piles.size > 9
}

type Handfuls = Int where 0 <= it <= 24

// The wall cuts off up to a quarter of the field, and no nest. Nobody forages, so the piles add up.
test "whatever is walled off, windfalls keep nine piles where the ants can get them" (
  handfuls: Handfuls,
  depth: u8,
  seed: u8,
) {
  set_time_limit(2m)
  var world = duel(1, 1, [], seed)
  y = 12 + F32(depth) / 11
  drag_wall(edit world, [vec2(40, 0), vec2(40, y)])
  drag_wall(edit world, [vec2(40, y), vec2(180, y)])
  for k in 0..handfuls {
    expect hand.apply(edit world, :drop_food(vec2(50 + F32(k) * 5, 4))) is none
  }

  for _ in 0..400 { pass_a_second(edit world) }
  expect world.piles.count((_, pile) => pile.at.y > y or pile.at.x < 40) == 9
  expect world.piles.size == handfuls + 9
}

test "wild nectar falls though twelve of the viewer's piles are within reach" {
  var world = duel(1, 1, [])
  for k in 0..12 {
    expect hand.apply(edit world, :drop_food(vec2(20 + F32(k) * 10, 20))) is none
  }

  for _ in 0..60 { pass_a_second(edit world) }
  expect world.piles.size > 12
}

// Nobody forages, so the piles add up. The handfuls come at any time, and some may be refused.
test "the same wild nectar falls, whatever the viewer drops and whenever" (
  handfuls: Handfuls,
  seed: u8,
) {
  set_time_limit(2m)
  var left_alone = duel(1, 1, [], seed), fed = copy left_alone, rng = random.new(seed)
  var dropped = List<Vec2>()
  seconds = List.filled_by(handfuls, _ => rng.below(40))
  for second in 0..200 {
    for _ in 0..seconds.count(when => when == second) {
      place = anywhere(edit rng, 20)
      if hand.apply(edit fed, :drop_food(place)) is none { dropped.push(place) }
    }

    pass_a_second(edit left_alone)
    pass_a_second(edit fed)
    expect places_of_piles(fed).filter(place => not dropped.has(place))
      == places_of_piles(left_alone)
  }

  expect left_alone.piles.size == 9
}

fn places_of_piles(world: World) -> List<Vec2> { world.piles.map((_, pile) => pile.at) }

test "from deep in a nook there's a way to a handful but not to wild nectar, even once stones move" {
  var world = duel(0, 1, [
    Stone { at: vec2(141.97, 65.51), radius: 2.91 },
    Stone { at: vec2(149.92, 61.03), radius: 2.81 },
    Stone { at: vec2(153.89, 66.73), radius: 3.37 },
  ])

  (nook, place) = (vec2(150.625, 64.375), vec2(145.62, 60.87))
  for is_wild in [false, true] { add_pile(edit world, place, 70, is_wild: is_wild) }
  expect world.piles.map((_, pile) => pile.route.is_open_from(nook, world.stones)) == [true, false]

  expect hand.apply(edit world, :place_stone(vec2(90, 10))) is none
  for _ in 0..2 { refresh_a_route(edit world) }
  expect world.piles.all((_, pile) => not pile.is_route_stale)
  expect world.piles.map((_, pile) => pile.route.is_open_from(nook, world.stones)) == [true, false]
}
