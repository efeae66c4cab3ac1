// The top bar, as colonies grow.
import shading { direction }
import test_tabs { BrowserTab, becomes_true, browser_only, css, wait }
import ../draw/cast
import ../ground/field
import ../hand
import ../rules/colony { Colony }
import ../testing/feasts {
  catch_up, check_standings, check_standings_against, feed_coral, figures_of,
  places_on_phone_and_desktop,
}
import ../testing/picture { color_of, is_uncovered }
import ../testing/scenes { first_desert }
import ../testing/tabs { open_desert, pause, point_at, tap }
import ../world { World }

with test_tabs

test "eggs show at the nest and in the top bar, wait while it's paused, and go with the desert" {
  set_time_limit(20m)
  tab = open_desert()
  places = places_on_phone_and_desktop(tab)
  var world = feed_coral(tab)
  tab.press("p")
  expect becomes_true(90s, () => tab.has_text(css(".standings .colony-coral"), "of 167 called"))
  pause(tab)
  catch_up(edit world, tab)

  eggs = cast.eggs_of(world).map(egg => egg.from.mix(egg.to, 0.5).xy())
  in_view = eggs.filter(place => is_uncovered(world, place))
  expect not in_view.is_empty() and in_view.all(place => color_of(tab, place).b > 190)
  expect places_on_phone_and_desktop(tab) == places
  check_standings_against(tab, world)

  wait(25s)
  expect tab.texts(css(".standings small")) == figures_of(world)

  tab.click("New desert")
  wait(1s)
  tab.resize(390, 760)
  expect tab.texts(css(".awake")) == ["165 awake", "115 awake", "90 awake", "60 awake"]
  expect tab.count(css(".asleep")) == 0
}

fn honey_shown(tab: BrowserTab) -> List<Size> {
  tab.texts(css(".honey")).map(text => Size(text.cut(' ').0.to_int() else panic("it's no number")))
}

// Two handfuls for each colony, until the page says that there are too many piles.
fn feed_the_poorest(tab: BrowserTab, world: World, round: Int) {
  expect not tab.is_visible(hand.Refusal.too_much_food.message)
  honey = honey_shown(tab)
  for colony in Colony.all.sorted_by(colony => honey[Int(colony)]) {
    for k in 0..2 {
      if tab.is_visible(hand.Refusal.too_much_food.message) { return }
      tap(tab, world.territory.nest(colony) + direction(F32(round * 2 + k)) * 5)
      wait(500ms)
    }
  }
}

fn is_full_house(tab: BrowserTab) -> Bool {
  tab.texts(css(".called")).all(text => text.contains("of 200"))
    and honey_shown(tab).all(honey => honey > 1000)
}

// The colonies take about eight of the world's minutes to grow, so only slow/full_house.sh runs
// this.
test "with 200 ants and over 1,000 honey in every colony, the top bar can be read on a phone" {
  browser_only()
  set_time_limit(60m)
  (tab, world) = (open_desert(), first_desert())
  places = places_on_phone_and_desktop(tab)
  tab.set_frame_rate(4)
  for round in 0..80 {
    feed_the_poorest(tab, world, round)

    // A notice stays for as long as the pointer is on it.
    point_at(tab, field.size / 2)
    tab.press("p")
    wait(12s)
    tab.press("p")
    wait(1s)
    if is_full_house(tab) { break }
  }

  expect is_full_house(tab) and places_on_phone_and_desktop(tab) == places
  check_standings(tab, [200, 200, 200, 200], honey_shown(tab))

  tab.resize(390, 760)
  tab.set_gpu_drawing(true)
  wait(500ms)
  tab.screenshot("full-house")
}
