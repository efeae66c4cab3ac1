// A tournament is a spot on a border where two colonies have gathered. It moves toward the nest of
// whichever side feels the more outnumbered, and the border goes with it.
import shading { Vec2, clamp, ln, sqrt }
import ../ground/field
import ../ground/route { Route }
import ../ground/shoves { open_sand_near, shove }
import ../ground/steps { end_of_step }
import ../ground/stones { Stones }
import ../ground/territory { Territory, sanctuary }
import ../rules/colony { Colony }
import ../rules/tally { ticks_per_second }
import ../world { World }
import ./body { tick_seconds }

const most_tournaments = 3
const fastest_advance: F32 = 0.6

// A tournament breaks up when one side has been gone for this many seconds.
const walkover: F32 = 14

// A tournament opens only this near a border, and breaks up if it strays this far from one. It may
// come no nearer to a nest than `nearest_to_nest`, less the same allowance.
const opening_slack: F32 = 3
const running_slack: F32 = 7
const nearest_to_nest: F32 = sanctuary + 14

// Tournaments keep this far apart, and farther if they're between the same two colonies.
const spacing: F32 = 28
const rematch_spacing: F32 = 55

pub type SideNumber = Int where 0 <= it <= 1

// `present` is the truth, and counts those who are `hidden` by stones too. `odds` is the average
// estimate of the rest. No ant knows any of these numbers.
pub data Side { colony: Colony, present: Size = 0, hidden: Size = 0, odds: Int = 100 }

// `route` leads to where the tournament was a moment ago, since it's costly to keep up to date.
// `lead` is the first side's lead there, which is zero unless stones have taken it off the border.
pub data Tournament {
  at: Vec2,
  began_at: Vec2,
  sides: [Side; 2],
  route: Route,
  seconds_left: F32,
  seconds_unopposed: F32 = 0,
  lead: F32 = 0,
}

pub fn Tournament.includes(self, colony: Colony) -> Bool {
  @sides.any(side => side.colony == colony)
}

// How many the other side takes this one for.
pub fn Tournament.passes_for(self, side: SideNumber) -> Int {
  @sides[1 - side].present * @sides[1 - side].odds / 100
}

// A side is bluffing if it's well outnumbered, but stones hide so much of the other's crowd that it
// passes for a third more than it has.
pub fn Tournament.is_bluffing(self, side: SideNumber) -> Bool {
  (few, many) = (@sides[side].present, @sides[1 - side].present)
  is_screened = @sides[1 - side].hidden * 4 >= many
  few >= 5 and many * 2 >= few * 3 and is_screened and @passes_for(side) * 3 >= few * 4
}

// The crowd spreads as it grows, so that it's always about as dense.
pub fn Tournament.radius(self) -> F32 {
  4 + 1.45 * sqrt(F32(@sides[0].present + @sides[1].present))
}

pub fn Tournament.is_attended_from(self, place: Vec2) -> Bool {
  @route.length_from(place) < @radius() * 1.4 + 4
}

// Opens a tournament and returns its id, unless this isn't a border between the two, or there's
// one going on too near.
pub fn open(edit world: World, a: Colony, b: Colony, at: Vec2) -> Int? {
  is_busy = world.tournaments.size >= most_tournaments or world.tournaments.any((_, other) => {
    field.distance(other.at, at)
      < if other.includes(a) and other.includes(b) { rematch_spacing } else { spacing }
  })

  if a == b or is_busy or not can_be_held(world, a, b, at, opening_slack) { return none }

  id = world.tournaments_held
  world.tournaments_held += 1
  world.tournaments[id] = Tournament {
    at,
    began_at: at,
    sides: [Side { colony: a }, Side { colony: b }],
    route: Route(at, world.stones),
    seconds_left: F32(world.rng.between(70, 130)),
  }

  id
}

// Both sides have to be able to get there, and it has to be on their border and clear of the nests.
fn can_be_held(world: World, a: Colony, b: Colony, at: Vec2, slack: F32) -> Bool {
  [a, b].all(colony => {
    home = world.territory.home(colony)
    home.is_open_from(at, world.stones)
      and home.length_from(at) > nearest_to_nest - slack
      and world.territory.trespass(colony, at) < slack
  })
}

// Call this when stones have moved. A tournament steps out from under one, and leaves the border
// where it was. It's only a spot, so it can't keep a stone out, even with no sand on its own side.
pub fn Tournament.make_way(edit self, stones: Stones, former: Stones, territory: Territory) {
  place = shove(@at, stones, former) else open_sand_near(@at, stones)
  @lead += @lead_at(place, territory) - @lead_at(@at, territory)
  @at = place
  @route = Route(place, stones)
}

fn Tournament.lead_at(self, place: Vec2, territory: Territory) -> F32 {
  territory.lead(@sides[0].colony, @sides[1].colony, place)
}

// It has come from there by what its two sides believe, and by nothing else. This picks out their
// estimates for itself, so that a slip in `beliefs` can't change the claims too.
pub spec fn is_pushed_from(from: Vec2, now: Tournament, world: World, seconds: F32) -> Bool {
  beliefs = [(now.sides[0].colony, now.sides[0].odds), (now.sides[1].colony, now.sides[1].odds)]
  identical(now.at, pushed(from, beliefs, world.territory.homes, world.stones, seconds))
}

// Moves each tournament on by some ticks, and closes those that are over.
pub fn advance_all(edit world: World, ticks: Size) {
  claim identical(world.roster, old world.roster) and identical(world.bodies, old world.bodies)
  claim every id, now in world.tournaments {
    (old world.tournaments).get(id) is some(was)
      and is_pushed_from(was.at, now, old world, F32(ticks) * tick_seconds)
      and identical(now.began_at, was.began_at)
  }

  ids = world.tournaments.keys()
  for done, id in ids {
    invariant identical(world.territory.homes, old world.territory.homes)
    invariant every other, now in world.tournaments {
      (old world.tournaments).get(other) is some(was)
        and if ids[..done].has(other) {
          is_pushed_from(was.at, now, old world, F32(ticks) * tick_seconds)
            and identical(now.began_at, was.began_at)
        } else {
          identical(now, was)
        }
    }

    var tournament = world.tournaments.swap_remove(id) else continue
    tournament.advance(edit world, id, F32(ticks) * tick_seconds)
    if not tournament.is_over(world) { world.tournaments[id] = tournament }
  }
}

fn Tournament.is_over(self, world: World) -> Bool {
  @seconds_left <= 0
    or @seconds_unopposed > walkover
    or not can_be_held(world, @sides[0].colony, @sides[1].colony, @at, running_slack)
}

fn Tournament.advance(edit self, edit world: World, id: Int, seconds: F32) {
  claim is_pushed_from(old @at, self, old world, seconds) and identical(@began_at, old @began_at)
  claim identical(world, World { ..old world, territory: world.territory })
  claim identical(world.territory.homes, old world.territory.homes)

  @sides = [@head_count(world, id, @sides[0].colony), @head_count(world, id, @sides[1].colony)]
  @seconds_left -= seconds
  @seconds_unopposed = if @sides.all(side => side.present > 0) {
    0
  } else {
    @seconds_unopposed + seconds
  }

  @at = pushed(@at, @beliefs(), world.territory.homes, world.stones, seconds)
  if field.distance(@at, @route.goal) > 0.6 { @renew_route(world.stones, world.territory) }
  world.territory.bend_border(@sides[0].colony, @sides[1].colony, @route, lead: @lead)
}

// The way around a new wall may go back into the winner's own sand. The border doesn't follow it
// there, or the wall would be handing that sand to the loser.
fn Tournament.renew_route(edit self, stones: Stones, territory: Territory) {
  is_first_winning = @sides[0].odds < @sides[1].odds
  loser = @sides[if is_first_winning { 1 } else { 0 }].colony
  change = @lead_at(@at, territory) - @lead_at(@route.goal, territory)
  if (change > 0) == is_first_winning and territory.is_detour(loser, @route.goal, @at) {
    @lead += change
  }

  @route = Route(@at, stones)
}

// Each side's colony and estimate, without its true numbers.
fn Tournament.beliefs(self) -> [(Colony, Int); 2] {
  [(@sides[0].colony, @sides[0].odds), (@sides[1].colony, @sides[1].odds)]
}

// Where a tournament moves to. This isn't given the world, so it can't count heads.
fn pushed(
  at: Vec2,
  beliefs: [(Colony, Int); 2],
  homes: [Route],
  stones: Stones,
  seconds: F32,
) -> Vec2 {
  [(first, first_odds), (second, second_odds)] = beliefs
  speed = pressure(first_odds, second_odds)
  way = homes[Int(if speed > 0 { second } else { first })].direction_from(at)
  end_of_step(at, at + way * (speed.abs() * seconds), stones)
}

// How fast the first side gains ground.
fn pressure(first_odds: Int, second_odds: Int) -> F32 {
  clamp(ln(F32(second_odds) / F32(first_odds)) * 0.55, -fastest_advance, fastest_advance)
}

// Those who are running for help or retreating still have their say. Otherwise only the bold would
// be asked, and a side would seem surer of itself the more of it had fled.
fn Tournament.head_count(self, world: World, id: Int, colony: Colony) -> Side {
  var side = Side { colony }, opinions = 0, total_odds = 0
  for ant_id, body in world.bodies {
    ant = world.roster.ants[ant_id]
    if ant.colony != colony { continue }
    is_present = body.tournament() == id and @is_attended_from(body.at)
    has_left = body.errand is :run_for_help(post) | :retreat(post) and post.tournament == id
    if is_present { side.present += 1 }
    if is_present and body.is_hidden {
      side.hidden += 1
    } else if is_present or has_left {
      opinions += 1
      total_odds += ant.tally.odds()
    }
  }

  if opinions > 0 { side.odds = total_odds / opinions }
  side
}
