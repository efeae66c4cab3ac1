// Playing, zooming, notices and starting a new desert.
import test_tabs { BrowserTab, css, wait }
import ../ground/field
import ../report { Standing }
import ../testing/picture { bare_strip, brightness, color_of }
import ../testing/scenes { first_desert }
import ../testing/tabs { drag_pointer, let_pass, open_desert, tap }

with test_tabs

test "the world runs once it's played, four times as fast if asked, and can be started afresh" {
  set_time_limit(12m)
  tab = open_desert()
  var world = first_desert()
  tab.click("Fast forward")
  tab.set_frame_rate(20)
  tab.click("Play")
  wait(1s)
  tab.click("Pause")
  wait(500ms)

  // A click takes a frame or so, so this looks for the tick that the page is showing.
  shown = tab.texts(css(".standings small"))
  var matches = List<Int>()
  for tick in 1..=200 {
    world.step()
    if Report.of(world).standings.map(standing_in_words) == shown { matches.push(tick) }
  }

  expect matches.any(tick => 105 <= tick <= 145)

  tab.click("New desert")
  expect tab.is_visible("Raking the sand…")
  wait(500ms)
  expect not tab.is_visible("Raking the sand…")
  expect tab.count(css(".standings small")) == 4 and tab.texts(css(".standings small")) != shown
}

fn standing_in_words(standing: Standing) -> Text {
  "{standing.called} of {standing.awake} called, {standing.honey} honey"
}

test "zooming in doubles everything about the middle" {
  set_time_limit(12m)
  (tab, world) = (open_desert(), first_desert())
  middle = field.size / 2
  tab.click("Zoom in")
  let_pass(tab, 100ms)
  doubled = world.stones.all.map(stone => middle + (stone.at - middle) * 2)
  in_view = doubled.filter(place => field.keep_inside(place, 1) == place)
  expect not in_view.is_empty() and in_view.all(place => brightness(color_of(tab, place)) < 160)
}

test "each reason that a stone is refused gets one notice, even while another is up" {
  set_time_limit(12m)
  tab = open_desert()
  nest = World(first_seed).territory.nest(:teal)
  tab.click("Stone")
  drag_pointer(tab, nest, vec2(nest.x, -8))
  wait(200ms)
  for refusal in [Refusal.too_near_nest, :outside] {
    expect tab.count(css(".toast"), showing: refusal.message) == 1
  }
}

const question = "Start a new desert?"

// Its tooltip has the same words.
fn press_new_desert(tab: BrowserTab) { tab.click(css(`button[aria-label="New desert"]`)) }

fn expect_a_new_desert(tab: BrowserTab) {
  expect not tab.is_visible(question) and tab.is_visible("Raking the sand…")
  wait(500ms)
  expect not tab.is_visible("Raking the sand…")
}

// In an unknown desert, a tap might land on a stone, so this drags.
fn lay_some_stones(tab: BrowserTab) {
  tab.click("Stone")
  drag_pointer(tab, vec2(84, 80), vec2(96, 80))
  wait(200ms)
}

test "New desert doesn't ask after food, a stone that's refused, or a lift of nothing" {
  set_time_limit(12m)
  (tab, world) = (open_desert(), first_desert())
  tap(tab, bare_strip(world))
  tab.click("Stone")
  tap(tab, world.territory.nest(:teal))
  tap(tab, world.stones.all[0].at)
  tab.click("Lift")
  tap(tab, bare_strip(world))
  wait(200ms)
  press_new_desert(tab)
  expect_a_new_desert(tab)

  lay_some_stones(tab)
  press_new_desert(tab)
  expect tab.is_visible(question)
}

test "New desert asks once a stone is laid or lifted, and declining changes nothing" {
  set_time_limit(12m)
  (tab, world) = (open_desert(), first_desert())
  is_laying = each(true, false)
  place = if is_laying { bare_strip(world) } else { world.stones.all[1].at }
  tab.click(if is_laying { "Stone" } else { "Lift" })
  tap(tab, place)

  // The first press comes before the next frame has taken up the touch.
  figures = tab.texts(css(".standings li"))
  press_new_desert(tab)
  tab.click("Keep this one")
  wait(200ms)
  press_new_desert(tab)
  expect tab.is_visible(question)
  tab.press("escape")
  let_pass(tab, 500ms)
  expect not tab.is_visible(question) and tab.texts(css(".standings li")) == figures
  expect (brightness(color_of(tab, place)) < 160) == is_laying

  press_new_desert(tab)
  tab.click("Start a new one")
  expect_a_new_desert(tab)
  expect tab.texts(css(".standings li")) != figures

  press_new_desert(tab)
  expect_a_new_desert(tab)
}
