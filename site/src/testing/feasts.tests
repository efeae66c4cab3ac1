// Colonies that grow and sleep on the page, and the figures that its top bar gives for them. The
// page plays slowly in a test, so the food is dropped where it makes things happen soonest.
import shading { Vec2, direction }
import test_tabs { BrowserTab, css, wait }
import ../hand
import ../rules/colony { Colony }
import ../world { World }
import ./layout { check_top_bar }
import ./scenes { first_desert }
import ./tabs { tap }

// Whole numbers, so that a tap lands on just these places.
pub fn places_around(center: Vec2, radius: F32, count: Size) -> List<Vec2> {
  List.filled_by(count, k => (center + direction(F32(k)) * radius).map(x => x.round()))
}

// Gives Coral the same feast on the page and in a world of the test's own, and returns that.
pub fn feed_coral(tab: BrowserTab) -> World {
  var world = first_desert()
  for place in places_around(world.territory.nest(:coral), 14, 7) {
    tap(tab, place)
    expect hand.apply(edit world, :drop_food(place)) is none
  }

  wait(200ms)
  tab.set_frame_rate(4)
  world
}

// What the top bar should say after each colony's name, on a wide screen.
pub fn figures_of(world: World) -> List<Text> {
  Colony.all.flat_map(colony => {
    ants = world.roster.ants.filter(ant => ant.colony == colony)
    asleep = ants.count(ant => ant.duty == :asleep)
    called = ants.count(ant => ant.duty is :called | :displaying(_))
    eggs = world.roster.eggs.count(egg => egg.colony == colony)
    var figures: List<Text> = [
      "{called} of {ants.size - asleep} called, {world.roster.stores.honey(colony)} honey",
    ]
    if eggs > 0 {
      figures.push(if eggs == 1 { "1 egg" } else { "{eggs} eggs" })
    }

    if asleep > 0 { figures.push("{asleep} asleep") }
    figures
  })
}

// Steps a world until it has the figures that the page is showing.
pub fn catch_up(edit world: World, tab: BrowserTab) {
  shown = tab.texts(css(".standings small"))
  while figures_of(world) != shown and world.tick < 9000 { world.step() }
  expect figures_of(world) == shown
}

// The corners of the names, of the figures that are always there, and of the sand.
fn fixed_places(tab: BrowserTab) -> List<(F64, F64)> {
  tab.bounding_boxes(css(".standings strong, .standings small:first-of-type, canvas"))
    .map(box => (box.x, box.y))
}

pub fn places_on_phone_and_desktop(tab: BrowserTab) -> List<(F64, F64)> {
  tab.resize(390, 760)
  on_phone = fixed_places(tab)
  tab.resize(900, 604)
  on_phone + fixed_places(tab)
}

// The top bar can be read in this window and on two phones, where it gives these figures.
pub fn check_standings(tab: BrowserTab, awake: [Size], honey: [Size]) {
  extra_figures = tab.count(css(".eggs, .asleep"))
  check_top_bar(tab, extra_figures: extra_figures)
  for width in [390, 320] {
    tab.resize(width, 760)
    expect tab.texts(css(".awake")) == awake.map(count => "{count} awake")
    expect tab.texts(css(".honey")) == honey.map(drops => "{drops} honey")
    expect tab.texts(css(".called")).is_empty()
    check_top_bar(tab, extra_figures: extra_figures)
  }

  tab.resize(900, 604)
}

pub fn check_standings_against(tab: BrowserTab, world: World) {
  awake = Colony.all.map(colony => world.roster.awake_in(colony))
  check_standings(tab, awake, world.roster.stores.pots)
}
