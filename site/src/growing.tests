// Colonies that grow and sleep, as the page shows them. The page plays slowly in a test, so the
// food is dropped where it makes things happen soonest.
import shading { Vec2, direction }
import test_tabs { BrowserTab, becomes_true, browser_only, css, wait }
import ./draw/cast
import ./ground/field
import ./hand
import ./rules/colony { Colony }
import ./testing/layout { check_top_bar }
import ./testing/picture { color_of, darks_around_middle, is_uncovered }
import ./testing/scenes { first_desert }
import ./testing/tabs { let_pass, open_desert, point_at, tap }
import ./world { World }

with test_tabs

// Whole numbers, so that a tap lands on just these places.
fn places_around(center: Vec2, radius: F32, count: Size) -> List<Vec2> {
  List.filled_by(count, k => (center + direction(F32(k)) * radius).map(x => x.round()))
}

// Gives Coral the same feast on the page and in a world of the test's own, and returns that.
fn feed_coral(tab: BrowserTab) -> World {
  var world = first_desert()
  for place in places_around(world.territory.nest(:coral), 14, 7) {
    tap(tab, place)
    expect hand.apply(edit world, :drop_food(place)) is none
  }

  wait(200ms)
  tab.set_frame_rate(4)
  world
}

fn pause(tab: BrowserTab) {
  tab.press("p")
  let_pass(tab, 1s)
}

// What the top bar should say after each colony's name, on a wide screen.
fn figures_of(world: World) -> List<Text> {
  Colony.all.flat_map(colony => {
    ants = world.roster.ants.filter(ant => ant.colony == colony)
    asleep = ants.count(ant => ant.duty == :asleep)
    called = ants.count(ant => ant.duty is :called | :displaying(_))
    eggs = world.roster.eggs.count(egg => egg.colony == colony)
    var figures: List<Text> = [
      "{called} of {ants.size - asleep} called, {world.roster.stores.honey(colony)} honey",
    ]
    if eggs > 0 {
      figures.push(if eggs == 1 { "1 egg" } else { "{eggs} eggs" })
    }

    if asleep > 0 { figures.push("{asleep} asleep") }
    figures
  })
}

// Steps a world until it has the figures that the page is showing.
fn catch_up(edit world: World, tab: BrowserTab) {
  shown = tab.texts(css(".standings small"))
  while figures_of(world) != shown and world.tick < 9000 { world.step() }
  expect figures_of(world) == shown
}

// The corners of the names, of the figures that are always there, and of the sand.
fn fixed_places(tab: BrowserTab) -> List<(F64, F64)> {
  tab.bounding_boxes(css(".standings strong, .standings small:first-of-type, canvas"))
    .map(box => (box.x, box.y))
}

fn places_on_phone_and_desktop(tab: BrowserTab) -> List<(F64, F64)> {
  tab.resize(390, 760)
  on_phone = fixed_places(tab)
  tab.resize(900, 604)
  on_phone + fixed_places(tab)
}

// The top bar can be read in this window and on two phones, where it gives these figures.
fn check_standings(tab: BrowserTab, awake: [Size], honey: [Size]) {
  extra_figures = tab.count(css(".eggs, .asleep"))
  check_top_bar(tab, extra_figures: extra_figures)
  for width in [390, 320] {
    tab.resize(width, 760)
    expect tab.texts(css(".awake")) == awake.map(count => "{count} awake")
    expect tab.texts(css(".honey")) == honey.map(drops => "{drops} honey")
    expect tab.texts(css(".called")).is_empty()
    check_top_bar(tab, extra_figures: extra_figures)
  }

  tab.resize(900, 604)
}

fn check_standings_against(tab: BrowserTab, world: World) {
  awake = Colony.all.map(colony => world.roster.awake_in(colony))
  check_standings(tab, awake, world.roster.stores.pots)
}

test "eggs show at the nest and in the top bar, wait while it's paused, and go with the desert" {
  set_time_limit(20m)
  tab = open_desert()
  places = places_on_phone_and_desktop(tab)
  var world = feed_coral(tab)
  tab.press("p")
  expect becomes_true(90s, () => tab.has_text(css(".standings .colony-coral"), "of 167 called"))
  pause(tab)
  catch_up(edit world, tab)

  eggs = cast.eggs_of(world).map(egg => egg.from.mix(egg.to, 0.5).xy())
  in_view = eggs.filter(place => is_uncovered(world, place))
  expect not in_view.is_empty() and in_view.all(place => color_of(tab, place).b > 190)
  expect places_on_phone_and_desktop(tab) == places
  check_standings_against(tab, world)

  wait(25s)
  expect tab.texts(css(".standings small")) == figures_of(world)

  tab.click("New desert")
  wait(1s)
  tab.resize(390, 760)
  expect tab.texts(css(".awake")) == ["165 awake", "115 awake", "90 awake", "60 awake"]
  expect tab.count(css(".asleep")) == 0
}

// Who is the first to go below, and in how many seconds.
fn first_to_sleep(take world: World) -> (Int, Int) {
  start = world.tick
  while not world.bodies.any(body => body.is_below()) and world.tick < 9000 { world.step() }
  id = world.bodies.find_where(body => body.is_below()) else panic("nobody sleeps")
  (id, (world.tick - start) / 30)
}

// Other ants walk over Coral's entrance. This is how long it is from when the first goes below
// until the middle of a second in which none is on it.
fn time_until_entrance_is_clear(take world: World) -> Duration {
  while not world.bodies.any(body => body.is_below()) { world.step() }
  (start, nest) = (world.tick, world.territory.nest(:coral))
  var clear_ticks = 0
  while clear_ticks < 30 {
    world.step()
    is_clear = world.bodies.all(body => body.is_below() or field.distance(body.at, nest) > 2)
    clear_ticks = if is_clear { clear_ticks + 1 } else { 0 }
  }

  1s * (world.tick - start - 15) / 30
}

test "the view waits at the nest of an ant who's asleep, and goes on with her when she wakes" {
  set_time_limit(30m)
  tab = open_desert()
  places = places_on_phone_and_desktop(tab)
  var world = feed_coral(tab)
  (id, seconds) = first_to_sleep(world)
  tab.click("Follow")
  tap(tab, world.bodies[id].at)
  wait(500ms)
  tab.press("p")

  // Her walk home may take less than one of the slow frames.
  wait(1s * (seconds - 2))
  tab.set_frame_rate(30)
  expect becomes_true(4s, () => tab.is_visible("Going home to sleep"))
  expect becomes_true(4s, () => tab.is_visible("Asleep in the nest"))
  tab.set_frame_rate(4)
  wait(time_until_entrance_is_clear(world))
  pause(tab)
  let_pass(tab, 3s)
  catch_up(edit world, tab)
  expect world.bodies[id].is_below() and tab.count(css(".colony-coral .asleep")) == 1
  expect tab.is_visible("Her colony wakes its sleepers when it has 300 honey.")

  // The dark of the entrance is in the middle, and there's no ring around it.
  expect darks_around_middle(tab, 0.9) >= 10 and darks_around_middle(tab, 2.7) < 4
  expect places_on_phone_and_desktop(tab) == places
  check_standings_against(tab, world)

  tab.click("Food")
  for place in places_around(field.size / 2, 24, 12) { tap(tab, place) }
  tab.press("p")
  expect becomes_true(3m, () => not tab.is_visible("Asleep in the nest"))

  // The heaps around the nest hide her ring until she has walked clear of them.
  wait(8s)
  pause(tab)
  let_pass(tab, 3s)
  expect tab.is_visible("Coral worker")
  expect darks_around_middle(tab, 0.9) < 10 and darks_around_middle(tab, 2.7) >= 4
}

fn honey_shown(tab: BrowserTab) -> List<Size> {
  tab.texts(css(".honey")).map(text => Size(text.cut(' ').0.to_int() else panic("it's no number")))
}

// Two handfuls for each colony, until the page says that there are too many piles.
fn feed_the_poorest(tab: BrowserTab, world: World, round: Int) {
  expect not tab.is_visible(hand.Refusal.too_much_food.message)
  honey = honey_shown(tab)
  for colony in Colony.all.sorted_by(colony => honey[Int(colony)]) {
    for k in 0..2 {
      if tab.is_visible(hand.Refusal.too_much_food.message) { return }
      tap(tab, world.territory.nest(colony) + direction(F32(round * 2 + k)) * 5)
      wait(500ms)
    }
  }
}

fn is_full_house(tab: BrowserTab) -> Bool {
  tab.texts(css(".called")).all(text => text.contains("of 200"))
    and honey_shown(tab).all(honey => honey > 1000)
}

// The colonies take about eight of the world's minutes to grow, so only slow/full_house.sh runs
// this.
test "with 200 ants and over 1,000 honey in every colony, the top bar can be read on a phone" {
  browser_only()
  set_time_limit(60m)
  (tab, world) = (open_desert(), first_desert())
  places = places_on_phone_and_desktop(tab)
  tab.set_frame_rate(4)
  for round in 0..80 {
    feed_the_poorest(tab, world, round)

    // A notice stays for as long as the pointer is on it.
    point_at(tab, field.size / 2)
    tab.press("p")
    wait(12s)
    tab.press("p")
    wait(1s)
    if is_full_house(tab) { break }
  }

  expect is_full_house(tab) and places_on_phone_and_desktop(tab) == places
  check_standings(tab, [200, 200, 200, 200], honey_shown(tab))

  tab.resize(390, 760)
  tab.set_gpu_drawing(true)
  wait(500ms)
  tab.screenshot("full-house")
}
