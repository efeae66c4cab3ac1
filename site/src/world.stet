// The whole simulation. It knows nothing of the page or the GPU, and a seed always plays out the
// same way.
import math { tau }
import random { Rng }
import shading { Vec2, direction, mix, sin }
import ./ground/campaigns
import ./ground/chance { anywhere, between }
import ./ground/history { History, seconds_between_surveys }
import ./ground/layout { Layout }
import ./ground/stones { Stones }
import ./ground/territory { Territory }
import ./life/body { Body, tick_seconds }
import ./life/conduct { is_orderly, is_turning_in, keeps_to_errands, suits, tally_after_wait }
import ./life/contest
import ./life/corners
import ./life/crowd
import ./life/display
import ./life/food { Pile }
import ./life/foraging
import ./life/growth
import ./life/lure
import ./life/muster
import ./life/opening
import ./life/quarrels
import ./life/tournament { Tournament, is_pushed_from }
import ./rules/colony { Colony, colony_count }
import ./rules/roster { Ant, Roster, carries_on, is_same_call }
import ./rules/tally { Tally, ticks_per_second }

// Each founder's colony, by her id.
const census: List<Colony> = Colony.all.flat_map(colony => List.filled(colony.founders, colony))

const starting_honey = 200
const head_start_seconds = 24

// Tournaments and borders move at every third tick.
const ticks_per_advance = 3

// An ant's body has the same place in `bodies` as she has on the roster. `last_alarms` has the tick
// at which a runner last reached each nest.
pub data World {
  roster: Roster,
  bodies: List<Body>,
  stones: Stones,
  territory: Territory,
  history: History,
  piles: Map<Int, Pile> = Map(),
  tournaments: Map<Int, Tournament> = Map(),
  tournaments_held: Size = 0,
  last_alarms: [Int?; colony_count] = [none; colony_count],
  rng: Rng,
  tick: Size = 0,
}

// Each colony has all of its founders, and each ant has a body whose errand suits her.
pub spec fn World.is_in_order(self) -> Bool {
  @bodies.size == @roster.ants.size
    and @roster.ants.size >= census.size
    and every id, colony in census { @roster.ants[id].colony == colony }
    and every colony: Colony {
      @roster.founding_size(colony) == census.count(other => other == colony)
    }
    and every id, ant in @roster.ants { suits(ant, @bodies[id].errand) }
}

pub fn World.new(seed: u32) -> World {
  claim result.is_in_order()

  var rng = random.new(seed)
  layout = Layout(edit rng)
  var world = World.empty(layout, rng)
  world.history = campaigns.invent(edit world.territory, world.stones, edit world.rng)
  world.populate(census)
  for _ in 0..6 { food.drop_windfall(edit world) }
  opening.set_the_scene(edit world)
  world
}

// A world that has run for long enough to have crowds at its borders and bands on its sand.
pub fn World.under_way(seed: u32) -> World {
  claim result.is_in_order()

  var world = World(seed)
  for _ in 0..head_start_seconds * ticks_per_second { world.step() }
  world
}

pub fn World.empty(layout: Layout, take rng: Rng) -> World {
  stones = Stones(layout.stones)
  territory = Territory(layout.nests, stones)
  World { roster: Roster([], 0), bodies: [], stones, history: History(territory), territory, rng }
}

// Gives an empty world an ant for each item of `colonies`, somewhere on her own sand.
pub fn World.populate(edit self, colonies: [Colony]) {
  claim every body in @bodies[old @bodies.size..] { body.errand is :roam }
  claim @bodies.size == old @bodies.size + colonies.size
  claim @roster.ants == colonies.map(colony => Ant { colony, tally: Tally() })
  claim every colony: Colony {
    @roster.founding_size(colony) == colonies.count(other => other == colony)
  }

  @roster = Roster(colonies, starting_honey)
  for colony in colonies {
    var place = anywhere(edit @rng, 4)
    while @territory.holder_at(place) != colony or @stones.any_stone_within(place, 1) {
      place = anywhere(edit @rng, 4)
    }

    @bodies.push(Body(place, direction(between(edit @rng, 0, tau))))
  }
}

// Moves the world on by one tick.
pub fn World.step(edit self) {
  // Every ant is still there afterward, and one who has stayed called has gathered nothing.
  claim carries_on(old @roster, @roster)

  // Each new ant is a forager with empty jaws and an empty tally, and has a body of her own.
  claim every ant in @roster.ants[old @roster.ants.size..] {
    ant == Ant { colony: ant.colony, tally: Tally() }
  }

  claim every body in @bodies[old @bodies.size..] { body.errand is :roam }
  claim @bodies.size - old @bodies.size == @roster.ants.size - old @roster.ants.size

  // An ant's tally is emptied by a call, and otherwise takes in just her own wait and her own
  // encounter. A pair who part may meet again at once, so the same rival can be a new encounter.
  claim every id, was in old @roster.ants {
    now = @roster.ants[id]
    tally = if is_same_call(was, now) { tally_after_wait(old self, id) } else { Tally() }
    (now.duty is :displaying(_) and now.tally == tally.after_encounter())
      or ((now.duty is not :displaying(_) or now.duty == was.duty) and now.tally == tally)
  }

  // She runs for help or retreats only on her own verdict, and runs for help only once in a call.
  claim keeps_to_errands(old self, self)

  // Nothing happens to a sleeper, except that she may wake. An ant goes below only if she began the
  // tick on her way home to sleep.
  claim every id, was in old @roster.ants {
    now = @roster.ants[id]
    if was.duty == :asleep {
      now == was or now == Ant { ..was, duty: :foraging }
    } else {
      now.duty != :asleep or is_turning_in(old self, id)
    }
  }

  // So a called ant is never asleep by the end of the tick.
  claim if (old self).is_in_order() {
    every id, was in old @roster.ants { not (was.is_called() and @roster.ants[id].duty == :asleep) }
  }

  // A tournament moves only by its two sides' estimates, from where it stood or has just opened.
  claim every id, now in @tournaments {
    ((old @tournaments).get(id) is some(was) and has_come_from(was.at, now, old self))
      or (id >= old @tournaments_held and has_come_from(now.began_at, now, old self))
  }

  @tick += 1
  food.refresh_a_route(edit self)
  contest.count_waits(edit self)
  display.end_those_that_are_over(edit self)
  lure.turn_heads(edit self)
  @move_ants()
  if @tick % ticks_per_advance == 0 { tournament.advance_all(edit self, ticks_per_advance) }
  if @tick % growth.ticks_per_turn == 0 { growth.take_turns(edit self) }
  if @tick % ticks_per_second == 0 {
    food.pass_a_second(edit self)
    muster.pass_a_second(edit self)
    @territory.forget(1)
  }

  growth.hatch_eggs(edit self)
  contest.mark_the_hidden(edit self)
  if @tick % (seconds_between_surveys * ticks_per_second) == 0 { @history.record(@territory) }
}

spec fn has_come_from(from: Vec2, now: Tournament, before: World) -> Bool {
  if (before.tick + 1) % ticks_per_advance == 0 {
    is_pushed_from(from, now, before, F32(ticks_per_advance) * tick_seconds)
  } else {
    identical(now.at, from)
  }
}

fn World.move_ants(edit self) {
  claim is_orderly(old self, self)

  for edit body in @bodies { body.before = body.at }
  for id in 0..@bodies.size { @move_ant(id) }
  for (a, b) in crowd.pairs_in_touch(@bodies) { @jostle(a, b) }
}

fn World.move_ant(edit self, id: Int) {
  claim is_orderly(old self, self)

  duty = @roster.ants[id].duty
  match @bodies[id].errand {
    :roam => foraging.roam(edit self, id)
    :fetch(pile) => foraging.fetch(edit self, id, pile)
    :carry_home(pile) => foraging.carry_home(edit self, id, pile)
    :scout(rival) => foraging.scout(edit self, id, rival)
    :turn_in(pile) => growth.turn_in(edit self, id, pile)
    :sleep => return
    :run_for_help(post) => muster.run_for_help(edit self, id, post)
    :retreat(_) => muster.retreat(edit self, id)
    :contend(post) => if duty is :displaying(rival) {
      display.step(edit self, id, rival, post)
    } else {
      contest.step(edit self, id, post)
    }
  }

  if duty == :foraging and @is_turn_of(id) { quarrels.join_if_near(edit self, id) }
  @bodies[id].stilts = mix(@bodies[id].stilts, @posture(id), 0.15)
}

// A contestant carries herself a little higher than a forager, and rises fully to display.
fn World.posture(self, id: Int) -> F32 {
  match @roster.ants[id].duty {
    :foraging | :asleep => 0
    :displaying(rival) if display.have_met(self, id, rival) => 1
    else => 0.25
  }
}

fn World.jostle(edit self, a: Int, b: Int) {
  claim is_orderly(old self, self)

  if @roster.ants[a].duty == :displaying(b) { return }
  quarrels.bump(edit self, a, b)

  // Ants on stilts need more room.
  room = 1.6 + (@bodies[a].stilts + @bodies[b].stilts) * 0.9
  nudge = crowd.nudge(@bodies[a].at, @bodies[b].at, room)
  if nudge == Vec2.zero() { return }

  if corners.gives_way(self, a) { @bodies[a].shift(nudge, @stones) }
  if corners.gives_way(self, b) { @bodies[b].shift(nudge * -1, @stones) }
}

// Each ant looks around three times a second, and they take turns, to spread the work.
pub fn World.is_turn_of(self, id: Int) -> Bool { (@tick + id) % (ticks_per_second / 3) == 0 }

// An ant follows a way, weaving a little as ants do.
pub fn World.follow(edit self, id: Int, way: Vec2, speed: F32) {
  weave = sin(@bodies[id].stride * 0.7 + F32(id)) * 0.3
  @bodies[id].walk(way.rotate(direction(weave)), speed, @stones)
}
