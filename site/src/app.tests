// These tests look at the picture. A seed always plays out the same way, so they learn where things
// should be from a world of their own.
import shading { Vec2, direction, vec2 }
import test_tabs { BrowserTab, css, open_tab, wait }
import ./ground/field
import ./portrait { Activity, Portrait }
import ./report { Report, Standing }
import ./rules/colony { Colony }
import ./testing/picture {
  bare_strip, brightness, close_up_color, color_of, darks_around_middle, hue_of, is_bare, is_nectar,
  is_uncovered, is_white,
}
import ./testing/scenes { ant_ids, first_desert }
import ./testing/tabs { drag, finger_down, finger_move, let_pass, open_desert, tap }
import ./testing/walls { ring_around }

with test_tabs

fn check_sand_and_stones(tab: BrowserTab, world: World) {
  for colony in Colony.all {
    around = List.filled_by(24, k => world.territory.nest(colony) + direction(F32(k)) * 9)
    bare = around.filter(place => is_bare(world, place))
    expect not bare.is_empty() and bare.all(place => hue_of(color_of(tab, place)) == colony)
  }

  in_view = world.stones.all.filter(stone => field.keep_inside(stone.at, 1) == stone.at)
  for stone in in_view { expect brightness(color_of(tab, stone.at)) < 160 }
}

// An ant with nobody near enough to cover her.
fn loner_of(world: World, colony: Colony) -> Int {
  for id, body in world.bodies {
    is_alone = world.bodies.count(other => field.distance(other.at, body.at) < 4) == 1
    if is_alone and world.roster.ants[id].colony == colony { return id }
  }

  panic("every ant is in a crowd")
}

fn check_ants(tab: BrowserTab, world: World) {
  for colony in Colony.all {
    id = loner_of(world, colony)
    gaster = color_of(tab, world.bodies[id].at - world.bodies[id].heading * 0.6)
    expect brightness(gaster) < 130 and hue_of(gaster) == colony
  }
}

fn check_nests_and_nectar(tab: BrowserTab, world: World) {
  entrances = Colony.all
    .map(colony => world.territory.nest(colony))
    .filter(place => is_uncovered(world, place))
  expect not entrances.is_empty() and entrances.all(place => brightness(color_of(tab, place)) < 50)

  piles = world.piles.values().map(pile => pile.at).filter(place => is_uncovered(world, place))
  expect not piles.is_empty() and piles.all(place => is_nectar(color_of(tab, place)))
}

// A drop is only three pixels wide, and a neighbor may be standing on it.
fn check_carried_drops(tab: BrowserTab, world: World) {
  carriers = world.bodies.filter(body => body.errand is :carry_home(_))
  shown = carriers.count(body => is_nectar(color_of(tab, body.at + body.heading * 0.9)))
  expect carriers.size > 10 and shown * 2 > carriers.size
}

// Each honeypot holds 30 drops, and there's room around a nest for nine.
fn check_honeypots(tab: BrowserTab, world: World) {
  around = List.filled_by(90, k => world.territory.nest(:teal) + direction(F32(k) * 0.07) * 3.7)
  amber = around.map(place => color_of(tab, place)).count(color => color.r > color.b + 110)
  full = world.roster.stores.honey(:teal) / 30
  expect full * 3 <= amber <= (full + 1) * 9
}

// The sun is at the top left.
fn check_shadows(tab: BrowserTab, world: World) {
  var checked = 0
  for stone in world.stones.all {
    step = vec2(0.8, 0.6) * (stone.radius * 1.35)
    is_alone = world.stones.all.count(other => other.is_within(stone.at, 9)) == 1
    is_in_view = field.keep_inside(stone.at, 6) == stone.at
    if not is_alone or not is_in_view or not is_uncovered(world, stone.at - step) { continue }
    expect brightness(color_of(tab, stone.at + step))
      < brightness(color_of(tab, stone.at - step)) - 30
    checked += 1
  }

  expect checked > 0
}

// Sand that Indigo has won should be striped, and sand that it has always held should be plain.
fn check_bands(tab: BrowserTab, world: World) {
  var won = List<Int>(), kept = List<Int>()
  for cell in 0..field.cell_count {
    place = field.center_of(cell)
    if field.keep_inside(place, 12) != place or not is_bare(world, place) { continue }
    if field.distance(place, world.territory.nest(:indigo)) < 9 { continue }

    rivals_pulls = world.history.entries.map(entry => {
      pulls = entry.survey[cell]
      max(pulls.x, max(pulls.z, pulls.w))
    })

    if cell % 5 == 0 and rivals_pulls.all(pull => pull < -8) {
      kept.push(color_of(tab, place).r)
    } else if rivals_pulls.has(0) and rivals_pulls[rivals_pulls.size - 1] < -5 {
      won.push(color_of(tab, place).r)
    }
  }

  expect kept.size > 10 and spread(kept) < 40 and spread(won) > 60
}

fn spread(values: [Int]) -> Int { (values.max() else 0) - (values.min() else 0) }

// Even a pair that has room covers much of its ring, so this looks all around it.
fn check_display_rings(tab: BrowserTab, world: World) {
  var checked = 0
  for id, ant in world.roster.ants {
    :displaying(rival) = ant.duty else continue
    middle = world.bodies[id].at.mix(world.bodies[rival].at, 0.5)
    is_roomy = world.bodies.count(body => field.distance(body.at, middle) < 2.3) == 2
    if not is_roomy or not is_near(world, id, middle) or world.stones.any_within(middle, 4) {
      continue
    }

    expect List.filled_by(24, k => color_of(tab, middle + direction(F32(k)) * 1.5)).any(is_white)
    checked += 1
  }

  expect checked >= 4
}

fn is_near(world: World, id: Int, place: Vec2) -> Bool {
  field.distance(world.bodies[id].at, place) < 1.1
}

fn check_figures(tab: BrowserTab, world: World) {
  held = world.territory.cells_held()
  for colony in Colony.all {
    percent = (F64(held[Int(colony)]) * 100.0 / F64(field.cell_count)).to_fixed(0)
    called = world.roster.ants.count(ant => ant.colony == colony and ant.is_called())
    honey = world.roster.stores.honey(colony)
    expect tab.texts(css(".standings .colony-{colony.name} > *"))
      == ["{colony.title} {percent}%", "{called} of {colony.founders} called, {honey} honey"]
  }

  // The first desert opens with Teal bluffing Coral at the gap.
  gap = world.tournaments.get(0) else panic("there's no tournament at the gap")
  (corals, teals) = (gap.sides[0], gap.sides[1])
  expect tab.texts(css(".scoreboard p"))[..2] == [
    "{corals.present} Coral pass for {teals.present * teals.odds / 100}",
    "{teals.present} Teal pass for {corals.present * corals.odds / 100} Bluff!",
  ]
}

test "the first picture has each kind of thing in its place" {
  set_time_limit(12m)
  (tab, world) = (open_desert(), first_desert())
  check_sand_and_stones(tab, world)
  check_ants(tab, world)
  check_nests_and_nectar(tab, world)
  check_carried_drops(tab, world)
  check_honeypots(tab, world)
  check_shadows(tab, world)
  check_bands(tab, world)
  check_display_rings(tab, world)
  check_figures(tab, world)
}

test "the tools drop nectar, lay a wall and lift a stone, where the pointer is" {
  set_time_limit(12m)
  (tab, world) = (open_desert(), first_desert())
  start = bare_strip(world)
  tap(tab, start)
  tab.click("Stone")
  drag(tab, start + vec2(8, 0), start + vec2(20, 0))
  let_pass(tab, 100ms)
  expect is_nectar(color_of(tab, start))
  for x in 8..=18 {
    expect brightness(color_of(tab, start + vec2(F32(x), 0))) < 160
  }

  tab.click("Lift")
  tap(tab, start + vec2(7, 0))
  tab.click("Stone")
  tap(tab, world.territory.nest(:teal))
  let_pass(tab, 100ms)
  expect brightness(color_of(tab, start + vec2(7, 0))) > 160
  expect brightness(color_of(tab, start + vec2(17, 0))) < 160
  expect tab.is_visible("A stone can't go that close to a nest.")
}

test "food rolls off a stone as it lands, though the world is paused" {
  set_time_limit(12m)
  tab = open_desert()
  place = bare_strip(first_desert()) + vec2(10, 0)
  tap(tab, place)
  tab.click("Stone")
  tap(tab, place)
  let_pass(tab, 100ms)

  // The heap is two and a half units in radius, so none of it would show this far out.
  beside = List.filled_by(24, k => color_of(tab, place + direction(F32(k) * 0.262) * 4.8))
  expect beside.any(is_nectar) and not is_nectar(color_of(tab, place))
}

test "a ring around a nest leaves the sand's colors and the standings as they were" {
  set_time_limit(12m)
  (tab, world) = (open_desert(), first_desert())
  nest = world.territory.nest(:saffron)
  ring = ring_around(nest, 14, 24).map(place => field.keep_inside(place, 0.5))

  // Saffron's sand, from its far corner to its border, and well clear of the ring's shadow.
  places = List.filled_by(field.cell_count / 37, k => field.center_of(k * 37)).filter(place => {
    world.territory.trespass(:saffron, place) < 3
      and field.distance(place, nest) > 23
      and is_bare(world, place)
  })

  colors = places.map(place => color_of(tab, place))
  figures = tab.texts(css(".standings li"))
  expect places.size > 20
  for tool in ["Stone", "Lift"] {
    tab.click(tool)
    for k in 0..24 { drag(tab, ring[k], ring[k + 1]) }
    let_pass(tab, 500ms)
    expect (brightness(color_of(tab, nest + vec2(0, 14))) < 160) == (tool == "Stone")
    expect places.map(place => color_of(tab, place)) == colors
    expect tab.texts(css(".standings li")) == figures
  }
}

// The fingers land in order, and the one that stays ends by sliding over `place`. The whole desert
// is in view already, so pinching inward leaves the view as it is.
fn pinch(tab: BrowserTab, place: Vec2, fingers: Int, staying: Int) {
  for finger in 1..=fingers {
    finger_down(tab, finger, place + vec2(if finger == staying { -5 } else { 12 + F32(finger) }, 0))
  }

  finger_move(tab, staying, place)
  for finger in 1..=fingers {
    if finger != staying { tab.finger_up(finger: finger) }
  }

  finger_move(tab, staying, place + vec2(2, 0))
  tab.finger_up(finger: staying)
}

test "no pinch lays or lifts a stone, whichever finger leaves last, and one finger alone does" {
  set_time_limit(12m)
  tab = open_desert()
  place = bare_strip(first_desert()) + vec2(5, 0)
  for (tool, was_bare) in [("Stone", true), ("Lift", false)] {
    tab.click(tool)
    for (fingers, staying) in [(2, 1), (2, 2), (3, 1), (3, 2), (3, 3)] {
      pinch(tab, place, fingers, staying)
    }

    let_pass(tab, 100ms)
    expect (brightness(color_of(tab, place)) > 160) == was_bare

    finger_down(tab, 1, place)
    finger_move(tab, 1, place + vec2(4, 0))
    tab.finger_up(finger: 1)
    let_pass(tab, 100ms)
    expect (brightness(color_of(tab, place)) > 160) != was_bare
  }
}

test "the keys alone can lay a stone in the very corner" {
  set_time_limit(12m)
  tab = open_desert()
  tab.focus(css("canvas"))
  tab.press("2")
  for _ in 0..4 {
    tab.press("+")
    for _ in 0..8 {
      tab.press("left")
      tab.press("up")
    }
  }

  (sights, sand) = (tab.bounding_box(css(".sights")), tab.bounding_box(css("canvas")))
  expect (sights.x + 7 - sand.x).abs() < 1 and (sights.y + 7 - sand.y).abs() < 1

  tab.press("enter")
  tab.press("0")
  let_pass(tab, 100ms)
  expect brightness(color_of(tab, vec2(1.2, 1.2))) < 160
}

test "zooming in doubles everything about the middle" {
  set_time_limit(12m)
  (tab, world) = (open_desert(), first_desert())
  middle = field.size / 2
  tab.click("Zoom in")
  let_pass(tab, 100ms)
  doubled = world.stones.all.map(stone => middle + (stone.at - middle) * 2)
  in_view = doubled.filter(place => field.keep_inside(place, 1) == place)
  expect not in_view.is_empty() and in_view.all(place => brightness(color_of(tab, place)) < 160)
}

test "following an ant brings her to the middle, and shows what she believes" {
  set_time_limit(12m)
  (tab, world) = (open_desert(), first_desert())
  id = world.roster.ants.find_where(ant => ant.duty is :displaying(_) and ant.colony == :saffron)
    else panic("Saffron isn't displaying")
  tab.click("Follow")
  tap(tab, world.bodies[id].at)
  let_pass(tab, 3s)
  tally = world.roster.ants[id].tally
  expect tab.is_visible("Saffron worker") and tab.is_visible("Standing tall at a rival")
  expect tab.texts(css(".ant-card dd"))[..4] == [
    "{tally.encounters}",
    "0.0 s",
    "{(F64(tally.usual_wait) / 30.0).to_fixed(1)} s",
    "{(F64(tally.odds()) / 10.0).round().to_fixed(0)} foes to 10 friends",
  ]

  // The view is four times closer now, and a dark ring goes around her.
  expect darks_around_middle(tab, 2.7) >= 4
  expect brightness(color_of(tab, field.size / 2)) < 130

  tab.click("Stop following")
  expect not tab.is_visible("Saffron worker")
}

test "a scout turns as play resumes, for a handful that was dropped beside her in a pause" {
  set_time_limit(12m)
  (tab, world) = (open_desert(), first_desert())
  scout = world.bodies.first_where(body => {
    body.errand is :scout(_)
      and is_bare(world, body.at - body.heading * 12)
      and not world.stones.any_within(body.at, 12)
  }) else panic("nobody is scouting in the open")

  tap(tab, scout.at - scout.heading * 12)
  tab.click("Follow")
  tap(tab, scout.at)
  wait(1s)
  expect tab.is_visible("Scouting the border")

  tab.click("Play")
  wait(200ms)
  expect tab.is_visible("Fetching nectar")
}

// Follows the ant who has the most room, of those who are doing something. She ends up in the
// middle of the picture, at four times the size.
fn close_in_on(tab: BrowserTab, world: World, activity: Activity) -> Int {
  ids = ant_ids(world).filter(id => {
    at = world.bodies[id].at
    has_waited = activity != :waiting or world.roster.ants[id].tally.waiting >= 60
    Portrait.of(world, id).activity == activity
      and has_waited
      and field.keep_inside(at, 24) == at
      and not world.stones.any_within(at, 1.5)
  })

  id = ids.min_by(
    id => world.bodies.count(body => field.distance(body.at, world.bodies[id].at) < 4)
  ) else panic("nobody is {activity.name}")

  tab.press("0")
  tap(tab, world.bodies[id].at)
  let_pass(tab, 3s)
  expect tab.is_visible(activity.words)
  id
}

test "up close, a waiting ant has a dial, a runner has a streak, and a hidden ant is faded" {
  set_time_limit(12m)
  (tab, world) = (open_desert(), first_desert())
  tab.click("Follow")

  // After two seconds, the dial has filled a fifth of the way around from the top.
  _ = close_in_on(tab, world, :waiting)
  for k in 1..12 {
    expect brightness(close_up_color(tab, direction(F32(k) * 0.1 - 1.57) * 1.35)) < 165
  }

  runner = world.bodies[close_in_on(tab, world, :running_for_help)]
  behind = runner.heading * -1.9
  beside = max(
    brightness(close_up_color(tab, behind + runner.heading.perpendicular())),
    brightness(close_up_color(tab, behind - runner.heading.perpendicular())),
  )
  expect brightness(close_up_color(tab, behind)) < beside - 20

  hidden = world.bodies[close_in_on(tab, world, :hidden)]
  expect 115 < brightness(close_up_color(tab, hidden.heading * -0.7)) < 190
}

test "the world runs once it's played, four times as fast if asked, and can be started afresh" {
  set_time_limit(12m)
  tab = open_desert()
  var world = first_desert()
  tab.click("Fast forward")
  tab.set_frame_rate(20)
  tab.click("Play")
  wait(1s)
  tab.click("Pause")
  wait(500ms)

  // A click takes a frame or so, so this looks for the tick that the page is showing.
  shown = tab.texts(css(".standings small"))
  var matches = List<Int>()
  for tick in 1..=200 {
    world.step()
    if Report.of(world).standings.map(standing_in_words) == shown { matches.push(tick) }
  }

  expect matches.any(tick => 105 <= tick <= 145)

  tab.click("New desert")
  expect tab.is_visible("Raking the sand…")
  wait(500ms)
  expect not tab.is_visible("Raking the sand…")
  expect tab.count(css(".standings small")) == 4 and tab.texts(css(".standings small")) != shown
}

fn standing_in_words(standing: Standing) -> Text {
  "{standing.called} of {standing.awake} called, {standing.honey} honey"
}

const question = "Start a new desert?"

// Its tooltip has the same words.
fn press_new_desert(tab: BrowserTab) { tab.click(css(`button[aria-label="New desert"]`)) }

fn expect_a_new_desert(tab: BrowserTab) {
  expect not tab.is_visible(question) and tab.is_visible("Raking the sand…")
  wait(500ms)
  expect not tab.is_visible("Raking the sand…")
}

// In an unknown desert, a tap might land on a stone, so this drags.
fn lay_some_stones(tab: BrowserTab) {
  tab.click("Stone")
  drag(tab, vec2(84, 80), vec2(96, 80))
  wait(200ms)
}

test "New desert doesn't ask after food, a stone that's refused, or a lift of nothing" {
  set_time_limit(12m)
  (tab, world) = (open_desert(), first_desert())
  tap(tab, bare_strip(world))
  tab.click("Stone")
  tap(tab, world.territory.nest(:teal))
  tap(tab, world.stones.all[0].at)
  tab.click("Lift")
  tap(tab, bare_strip(world))
  wait(200ms)
  press_new_desert(tab)
  expect_a_new_desert(tab)

  lay_some_stones(tab)
  press_new_desert(tab)
  expect tab.is_visible(question)
}

test "New desert asks once a stone is laid or lifted, and declining changes nothing" {
  set_time_limit(12m)
  (tab, world) = (open_desert(), first_desert())
  is_laying = each(true, false)
  place = if is_laying { bare_strip(world) } else { world.stones.all[1].at }
  tab.click(if is_laying { "Stone" } else { "Lift" })
  tap(tab, place)

  // The first press comes before the next frame has taken up the touch.
  figures = tab.texts(css(".standings li"))
  press_new_desert(tab)
  tab.click("Keep this one")
  wait(200ms)
  press_new_desert(tab)
  expect tab.is_visible(question)
  tab.press("escape")
  let_pass(tab, 500ms)
  expect not tab.is_visible(question) and tab.texts(css(".standings li")) == figures
  expect (brightness(color_of(tab, place)) < 160) == is_laying

  press_new_desert(tab)
  tab.click("Start a new one")
  expect_a_new_desert(tab)
  expect tab.texts(css(".standings li")) != figures

  press_new_desert(tab)
  expect_a_new_desert(tab)
}

test "the same world is drawn again after the GPU is lost" {
  set_time_limit(12m)
  (tab, world) = (open_desert(), first_desert())
  start = bare_strip(world)
  tap(tab, start)
  wait(100ms)
  tab.lose_gpu(missing_for: 1s)
  let_pass(tab, 5s)
  expect is_nectar(color_of(tab, start))
  check_bands(tab, world)
}

test "keys choose tools, pause, and open the guide" {
  tab = open_tab("/")
  expect tab.attribute("Food", "aria-pressed") == "true" and tab.is_visible("Pause")
  tab.press("2")
  tab.press("p")
  expect tab.attribute("Stone", "aria-pressed") == "true" and tab.is_visible("Play")

  tab.press("?")
  expect tab.is_visible("How to count an army")
  expect tab.screen().contains("It has to be narrow, about an ant and a half long.")
  tab.click("Close")
  expect not tab.is_visible("How to count an army")
}

test "the Food hint and the guide explain growth, and the guide has space between its parts" {
  tab = open_tab("/")
  expect tab.is_visible("Tap to drop nectar. Honey grows a colony and its crowds.")
  tab.click("Guide")
  expect tab.screen().contains("With 300 honey, a colony wakes a sleeper or lays an egg")
  wait(1s)
  parts = tab.bounding_boxes(css(".guide > p, .signs"))
  expect parts.size == 5
  for k in 1..5 {
    expect parts[k].y - (parts[k - 1].y + parts[k - 1].height) >= 10.0
  }
}

test "the guide says that food is a lure, and who ignores it" {
  tab = open_tab("/")
  tab.click("Guide")
  expect tab.screen()
    .contains("foragers with empty jaws who are within 15 units' walk, about seven")
  expect tab.screen().contains("Called ants ignore it, and any ant leaves one that's too deep")
  expect tab.screen().contains("in a rival's sand, even if she's cut off there.")
}

test "the controls fit a phone" {
  tab = open_tab("/")
  tab.resize(360, 700)
  last = tab.bounding_box("Guide")
  expect last.x + last.width <= 360.0 and not last.overlaps(tab.bounding_box("Follow"))
}

test "a browser that has no GPU is told so" {
  tab = open_tab("/")
  expect tab.is_visible("This page needs a browser that has WebGPU.")
}
