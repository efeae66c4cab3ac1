// Steps a world, and checks the rules against what's seen to happen in each tick.
import ../ground/field
import ../life/body { Body }
import ../rules/colony { Colony }
import ../rules/roster { Ant }
import ../rules/tally { Tally }
import ../world { World }

pub fn run_refereed(edit world: World, ticks: Int) {
  for _ in 0..ticks {
    (ants, bodies) = (copy world.roster.ants, copy world.bodies)
    screened = bodies.map(body => is_behind_a_stone(world, body))
    due = world.roster.eggs.filter(egg => egg.laid_at + 600 == world.tick + 1)
    world.step()
    expect world.roster.ants[ants.size..]
      == due.map(egg => Ant { colony: egg.colony, tally: Tally() })
    expect world.bodies.size == world.roster.ants.size
    for id, was in ants {
      check_ant(world, id, was)
      check_tally(world, id, was, bodies[id], screened[id])
    }

    // No food is on the books that the ants can't find on the sand.
    expect world.roster.stores.piles.all((id, _) => world.piles.has(id))
    for colony in Colony.all {
      expect world.roster.awake_in(colony) >= world.roster.founding_size(colony)
      expect world.territory.holder_at(world.territory.nest(colony)) == colony
    }
  }
}

fn check_ant(world: World, id: Int, was: Ant) {
  (ant, body) = (world.roster.ants[id], world.bodies[id])
  expect ant.colony == was.colony
  expect field.keep_inside(body.at, 0) == body.at and not world.stones.any_stone_within(body.at, 0)

  is_foraging = body.errand is :roam | :scout(_) | :fetch(_) | :carry_home(_) | :turn_in(_)
  expect is_foraging == (ant.duty == :foraging) and body.is_below() == (ant.duty == :asleep)
  if ant.duty == :asleep {
    expect body.at == world.territory.nest(ant.colony) and not ant.has_food and not was.is_called()
  }

  if ant.duty is :displaying(rival) { expect body.tournament() == world.bodies[rival].tournament() }
  if was.duty != :foraging { expect ant.has_food == was.has_food }
}

// Each call empties her tally. After that, it counts every tick that she begins in the ranks, in
// plain view and with no opponent, and no others, and each encounter of her own.
fn check_tally(world: World, id: Int, was: Ant, body_was: Body, was_screened: Bool) {
  ant = world.roster.ants[id]
  is_newly_called = ant.times_called > was.times_called
  if not was.is_called() and ant.is_called() { expect is_newly_called }

  was_free = was.duty == :called and is_in_the_ranks(body_was) and not was_screened
  var expected = if was_free { was.tally.after_waiting() } else { was.tally }
  if is_newly_called { expected = Tally() }

  // A pair who part may meet again at once, and then only their clock shows it.
  is_new_display = ant.duty != was.duty or display_left(world.bodies[id]) > display_left(body_was)
  if ant.duty is :displaying(_) and is_new_display { expected = expected.after_encounter() }
  expect ant.tally == expected
  if was_screened and not is_newly_called { expect ant.tally == was.tally }

  // Nor can her wait be stopped by taking her place away.
  is_still_there = ant.duty == :called and world.bodies[id].errand is :contend(_)
  if was_free and is_still_there and not is_newly_called {
    expect is_in_the_ranks(world.bodies[id])
  }
}

fn display_left(body: Body) -> F32 {
  if body.errand is :contend(post) { post.display_left } else { 0 }
}

fn is_in_the_ranks(body: Body) -> Bool { body.errand is :contend(post) and post.is_ready }

// This goes by where she stands, and not by whether the world has marked her as hidden.
fn is_behind_a_stone(world: World, body: Body) -> Bool {
  held = world.tournaments.get(body.tournament() else return false) else return false
  world.stones.hide(body.at, held.at)
}
