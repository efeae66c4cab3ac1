// One ant, as the viewer sees her while following her.
import shading { Vec2 }
import ./ground/field
import ./life/body { tick_seconds }
import ./life/contest
import ./life/homing
import ./rules/colony { Colony }
import ./world { World }

pub table Activity | words: Str {
  roaming          | "Looking for food"
  scouting         | "Scouting the border"
  fetching         | "Fetching nectar"
  carrying         | "Carrying nectar home"
  cut_off          | "Cut off from her nest"
  turning_in       | "Going home to sleep"
  asleep           | "Asleep in the nest"
  answering        | "Answering the call"
  regrouping       | "Taking her place in the ranks"
  hidden           | "Hidden by a stone, and uncounted"
  waiting          | "Waiting for a free opponent"
  displaying       | "Standing tall at a rival"
  running_for_help | "Running for help"
  retreating       | "Retreating"
}

// Both kinds of odds are enemies for each hundred of her own side. There are no true ones once her
// tournament is over, or while her side has nobody at it.
pub data Opinion {
  encounters: Size,
  waiting_seconds: F32,
  usual_seconds: F32,
  odds: Int,
  true_odds: Int?,
}

// A forager has no opinion.
pub data Portrait { colony: Colony, activity: Activity, opinion: Opinion? }

pub fn Portrait.of(world: World, id: Int) -> Portrait {
  Portrait {
    colony: world.roster.ants[id].colony,
    activity: activity_of(world, id),
    opinion: opinion_of(world, id),
  }
}

// The nearest awake ant to a place, unless she's farther than `reach`.
pub fn ant_near(world: World, place: Vec2, reach: F32) -> Int? {
  var nearest: Int? = none, least = reach
  for id, body in world.bodies {
    span = field.distance(body.at, place)
    if span < least and not body.is_below() { (nearest, least) = (id, span) }
  }

  nearest
}

fn activity_of(world: World, id: Int) -> Activity {
  if world.roster.ants[id].duty == :foraging and homing.is_cut_off(world, id) { return :cut_off }

  body = world.bodies[id]
  match body.errand {
    :roam => :roaming
    :scout(_) => :scouting
    :fetch(_) => :fetching
    :carry_home(_) => :carrying
    :turn_in(_) => :turning_in
    :sleep => :asleep
    :run_for_help(_) => :running_for_help
    :retreat(_) => :retreating
    :contend(_) if world.roster.ants[id].duty is :displaying(_) => :displaying
    :contend(_) if body.is_hidden => :hidden
    :contend(_) if contest.is_free(world, id) => :waiting
    :contend(post) if world.tournaments.get(post.tournament)?.is_attended_from(body.at) == true =>
      :regrouping
    :contend(_) => :answering
  }
}

fn opinion_of(world: World, id: Int) -> Opinion? {
  :contend(post) | :run_for_help(post) | :retreat(post) = world.bodies[id].errand else return none
  ant = world.roster.ants[id]
  Opinion {
    encounters: ant.tally.encounters,
    waiting_seconds: F32(ant.tally.waiting) * tick_seconds,
    usual_seconds: F32(ant.tally.usual_wait) * tick_seconds,
    odds: ant.tally.odds(),
    true_odds: true_odds(world, post.tournament, ant.colony),
  }
}

fn true_odds(world: World, tournament: Int, colony: Colony) -> Int? {
  sides = (try world.tournaments.get(tournament)).sides
  (own, other) = if sides[0].colony == colony { (sides[0], sides[1]) } else { (sides[1], sides[0]) }
  if own.present == 0 { none } else { 100 * other.present / own.present }
}
