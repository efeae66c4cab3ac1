// The whole simulation. It knows nothing of the page or the GPU, and a seed always plays out the
// same way.
import math { tau }
import random { Rng }
import shading { Vec2, direction, sin }
import ./ground/chance { anywhere, between }
import ./ground/layout { Layout }
import ./ground/stones { Stones }
import ./ground/territory { Territory }
import ./life/body { Body }
import ./life/crowd
import ./life/food { Pile }
import ./life/foraging
import ./rules/colony { Colony }
import ./rules/roster { Roster }
import ./rules/tally { ticks_per_second }

const starting_honey = 120

// An ant's body has the same place in `bodies` as she has on the roster.
pub data World {
  roster: Roster,
  bodies: List<Body>,
  stones: Stones,
  territory: Territory,
  piles: Map<Int, Pile> = Map(),
  rng: Rng,
  tick: Size = 0,
}

pub fn World.new(seed: u32) -> World {
  var rng = random.new(seed)
  layout = Layout(edit rng)
  var world =
    World.settle(layout, Colony.all.flat_map(colony => List.filled(colony.workers, colony)), rng)
  for _ in 0..6 { food.drop_windfall(edit world) }
  world
}

// A world with an ant for each item of `colonies`, somewhere on her own sand.
pub fn World.settle(layout: Layout, colonies: [Colony], take rng: Rng) -> World {
  stones = Stones(layout.stones)
  territory = Territory(layout.nests, stones)
  var bodies = List<Body>()
  for colony in colonies {
    var place = anywhere(edit rng, 4)
    while territory.holder_at(place) != colony or stones.any_within(place, 1) {
      place = anywhere(edit rng, 4)
    }

    bodies.push(Body(place, direction(between(edit rng, 0, tau))))
  }

  World { roster: Roster(colonies, starting_honey), bodies, stones, territory, rng }
}

// Moves the world on by one tick.
pub fn World.step(edit self) {
  @tick += 1
  for edit body in @bodies { body.before = body.at }
  for id in 0..@bodies.size { foraging.step(edit self, id) }
  for (a, b) in crowd.pairs_in_touch(@bodies) { @jostle(a, b) }
  if @tick % ticks_per_second == 0 { food.pass_a_second(edit self) }
}

fn World.jostle(edit self, a: Int, b: Int) {
  nudge = crowd.nudge(@bodies[a].at, @bodies[b].at)
  @bodies[a].shift(nudge, @stones)
  @bodies[b].shift(nudge * -1, @stones)
}

// Each ant looks around three times a second, and they take turns, to spread the work.
pub fn World.is_turn_of(self, id: Int) -> Bool { (@tick + id) % (ticks_per_second / 3) == 0 }

// An ant follows a way, weaving a little as ants do.
pub fn World.follow(edit self, id: Int, way: Vec2, speed: F32) {
  weave = sin(@bodies[id].stride * 0.7 + F32(id)) * 0.3
  @bodies[id].walk(way.rotate(direction(weave)), speed, @stones)
}
