// What the picture shows, read back from its pixels.
import shading { Vec2, direction, vec2 }
import test_tabs { BrowserTab, css, wait }
import ../ground/field
import ../portrait { Activity, Portrait }
import ../rules/colony { Colony }
import ../testing/picture {
  bare_strip, brightness, close_up_color, color_of, hue_of, is_bare, is_nectar, is_uncovered,
  is_white,
}
import ../testing/scenes { ant_ids, first_desert }
import ../testing/tabs { let_pass, open_desert, tap }

with test_tabs

fn check_sand_and_stones(tab: BrowserTab, world: World) {
  for colony in Colony.all {
    around = List.filled_by(24, k => world.territory.nest(colony) + direction(F32(k)) * 9)
    bare = around.filter(place => is_bare(world, place))
    expect not bare.is_empty() and bare.all(place => hue_of(color_of(tab, place)) == colony)
  }

  in_view = world.stones.all.filter(stone => field.keep_inside(stone.at, 1) == stone.at)
  for stone in in_view { expect brightness(color_of(tab, stone.at)) < 160 }
}

// An ant with nobody near enough to cover her.
fn loner_of(world: World, colony: Colony) -> Int {
  for id, body in world.bodies {
    is_alone = world.bodies.count(other => field.distance(other.at, body.at) < 4) == 1
    if is_alone and world.roster.ants[id].colony == colony { return id }
  }

  panic("every ant is in a crowd")
}

fn check_ants(tab: BrowserTab, world: World) {
  for colony in Colony.all {
    id = loner_of(world, colony)
    gaster = color_of(tab, world.bodies[id].at - world.bodies[id].heading * 0.6)
    expect brightness(gaster) < 130 and hue_of(gaster) == colony
  }
}

fn check_nests_and_nectar(tab: BrowserTab, world: World) {
  entrances = Colony.all
    .map(colony => world.territory.nest(colony))
    .filter(place => is_uncovered(world, place))
  expect not entrances.is_empty() and entrances.all(place => brightness(color_of(tab, place)) < 50)

  piles = world.piles.values().map(pile => pile.at).filter(place => is_uncovered(world, place))
  expect not piles.is_empty() and piles.all(place => is_nectar(color_of(tab, place)))
}

// A drop is only three pixels wide, and a neighbor may be standing on it.
fn check_carried_drops(tab: BrowserTab, world: World) {
  carriers = world.bodies.filter(body => body.errand is :carry_home(_))
  shown = carriers.count(body => is_nectar(color_of(tab, body.at + body.heading * 0.9)))
  expect carriers.size > 10 and shown * 2 > carriers.size
}

// Each honeypot holds 30 drops, and there's room around a nest for nine.
fn check_honeypots(tab: BrowserTab, world: World) {
  around = List.filled_by(90, k => world.territory.nest(:teal) + direction(F32(k) * 0.07) * 3.7)
  amber = around.map(place => color_of(tab, place)).count(color => color.r > color.b + 110)
  full = world.roster.stores.honey(:teal) / 30
  expect full * 3 <= amber <= (full + 1) * 9
}

// The sun is at the top left.
fn check_shadows(tab: BrowserTab, world: World) {
  var checked = 0
  for stone in world.stones.all {
    step = vec2(0.8, 0.6) * (stone.radius * 1.35)
    is_alone = world.stones.all.count(other => other.is_within(stone.at, 9)) == 1
    is_in_view = field.keep_inside(stone.at, 6) == stone.at
    if not is_alone or not is_in_view or not is_uncovered(world, stone.at - step) { continue }
    expect brightness(color_of(tab, stone.at + step))
      < brightness(color_of(tab, stone.at - step)) - 30
    checked += 1
  }

  expect checked > 0
}

// Sand that Indigo has won should be striped, and sand that it has always held should be plain.
fn check_bands(tab: BrowserTab, world: World) {
  var won = List<Int>(), kept = List<Int>()
  for cell in 0..field.cell_count {
    place = field.center_of(cell)
    if field.keep_inside(place, 12) != place or not is_bare(world, place) { continue }
    if field.distance(place, world.territory.nest(:indigo)) < 9 { continue }

    rivals_pulls = world.history.entries.map(entry => {
      pulls = entry.survey[cell]
      max(pulls.x, max(pulls.z, pulls.w))
    })

    if cell % 5 == 0 and rivals_pulls.all(pull => pull < -8) {
      kept.push(color_of(tab, place).r)
    } else if rivals_pulls.has(0) and rivals_pulls[rivals_pulls.size - 1] < -5 {
      won.push(color_of(tab, place).r)
    }
  }

  expect kept.size > 10 and spread(kept) < 40 and spread(won) > 60
}

fn spread(values: [Int]) -> Int { (values.max() else 0) - (values.min() else 0) }

// Even a pair that has room covers much of its ring, so this looks all around it.
fn check_display_rings(tab: BrowserTab, world: World) {
  var checked = 0
  for id, ant in world.roster.ants {
    :displaying(rival) = ant.duty else continue
    middle = world.bodies[id].at.mix(world.bodies[rival].at, 0.5)
    is_roomy = world.bodies.count(body => field.distance(body.at, middle) < 2.3) == 2
    if not is_roomy or not is_near(world, id, middle) or world.stones.any_stone_within(middle, 4) {
      continue
    }

    expect List.filled_by(24, k => color_of(tab, middle + direction(F32(k)) * 1.5)).any(is_white)
    checked += 1
  }

  expect checked >= 4
}

fn is_near(world: World, id: Int, place: Vec2) -> Bool {
  field.distance(world.bodies[id].at, place) < 1.1
}

fn check_figures(tab: BrowserTab, world: World) {
  held = world.territory.cells_held()
  for colony in Colony.all {
    percent = (F64(held[Int(colony)]) * 100.0 / F64(field.cell_count)).to_fixed(0)
    called = world.roster.ants.count(ant => ant.colony == colony and ant.is_called())
    honey = world.roster.stores.honey(colony)
    expect tab.texts(css(".standings .colony-{colony.name} > *"))
      == ["{colony.title} {percent}%", "{called} of {colony.founders} called, {honey} honey"]
  }

  // The first desert opens with Teal bluffing Coral at the gap.
  gap = world.tournaments.get(0) else panic("there's no tournament at the gap")
  (corals, teals) = (gap.sides[0], gap.sides[1])
  expect tab.texts(css(".scoreboard p"))[..2] == [
    "{corals.present} Coral pass for {teals.present * teals.odds / 100}",
    "{teals.present} Teal pass for {corals.present * corals.odds / 100} Bluff!",
  ]
}

test "the first picture has each kind of thing in its place" {
  set_time_limit(12m)
  (tab, world) = (open_desert(), first_desert())
  check_sand_and_stones(tab, world)
  check_ants(tab, world)
  check_nests_and_nectar(tab, world)
  check_carried_drops(tab, world)
  check_honeypots(tab, world)
  check_shadows(tab, world)
  check_bands(tab, world)
  check_display_rings(tab, world)
  check_figures(tab, world)
}

// Follows the ant who has the most room, of those who are doing something. She ends up in the
// middle of the picture, at four times the size.
fn close_in_on(tab: BrowserTab, world: World, activity: Activity) -> Int {
  ids = ant_ids(world).filter(id => {
    at = world.bodies[id].at
    has_waited = activity != :waiting or world.roster.ants[id].tally.waiting >= 60
    Portrait.of(world, id).activity == activity
      and has_waited
      and field.keep_inside(at, 24) == at
      and not world.stones.any_stone_within(at, 1.5)
  })

  id = ids.min_by(
    id => world.bodies.count(body => field.distance(body.at, world.bodies[id].at) < 4)
  ) else panic("nobody is {activity.name}")

  tab.press("0")
  tap(tab, world.bodies[id].at)
  let_pass(tab, 3s)
  expect tab.is_visible(activity.words)
  id
}

test "up close, a waiting ant has a dial, a runner has a streak, and a hidden ant is faded" {
  set_time_limit(12m)
  (tab, world) = (open_desert(), first_desert())
  tab.click("Follow")

  // After two seconds, the dial has filled a fifth of the way around from the top.
  _ = close_in_on(tab, world, :waiting)
  for k in 1..12 {
    expect brightness(close_up_color(tab, direction(F32(k) * 0.1 - 1.57) * 1.35)) < 165
  }

  runner = world.bodies[close_in_on(tab, world, :running_for_help)]
  behind = runner.heading * -1.9
  beside = max(
    brightness(close_up_color(tab, behind + runner.heading.perpendicular())),
    brightness(close_up_color(tab, behind - runner.heading.perpendicular())),
  )
  expect brightness(close_up_color(tab, behind)) < beside - 20

  hidden = world.bodies[close_in_on(tab, world, :hidden)]
  expect 115 < brightness(close_up_color(tab, hidden.heading * -0.7)) < 190
}

test "the same world is drawn again after the GPU is lost" {
  set_time_limit(12m)
  (tab, world) = (open_desert(), first_desert())
  start = bare_strip(world)
  tap(tab, start)
  wait(100ms)
  tab.lose_gpu(missing_for: 1s)
  let_pass(tab, 5s)
  expect is_nectar(color_of(tab, start))
  check_bands(tab, world)
}
