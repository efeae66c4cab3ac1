// Ways to play a world on, and to take the viewer's part in it.
import math { tau }
import random { Rng }
import shading { Vec2, direction }
import ../ground/chance { anywhere, between }
import ../hand
import ../rules/tally { ticks_per_second }
import ../world { World }
import ./scenes { set_honey }
import ./walls { try_wall }

pub fn run_for(edit world: World, seconds: Int) {
  for _ in 0..seconds * ticks_per_second { world.step() }
}

// Plays through Teal's next turn, at which it has just this much honey. Nobody finds any food.
pub fn play_turn(edit world: World, honey: Size) {
  loop {
    world.piles.clear()
    set_honey(edit world, :teal, honey)
    world.step()
    if world.tick % 60 == 0 { return }
  }
}

// Drops a handful, and returns the new pile's id.
pub fn drop_at(edit world: World, place: Vec2) -> Int {
  expect hand.apply(edit world, :drop_food(place)) is none
  world.piles.key_at(world.piles.size - 1)
}

// The viewer does one thing at random. Places reach a little beyond the field on every side.
pub fn meddle(edit world: World, edit rng: Rng) {
  place = anywhere(edit rng, -3)
  match rng.below(4) {
    0 => _ = hand.apply(edit world, :drop_food(place))
    1 => _ = try_wall(edit world, [place, place + direction(between(edit rng, 0, tau)) * 29])
    2 => _ = hand.apply(edit world, :lift_stone(rng.choice(world.stones.all)?.at else place))
    else => for at in world.tournaments.map((_, held) => held.at) {
      _ = hand.apply(edit world, :place_stone(at))
    }
  }
}
