// Walls that are dragged on the page, while other things are going on.
import shading { Vec2, vec2 }
import test_tabs { BrowserTab, css, wait }
import ./hand { Refusal }
import ./page/lens { Lens }
import ./page/stage { first_seed }
import ./testing/picture { brightness, color_of }
import ./testing/scenes { ant_at, first_desert }
import ./testing/tabs { drag, let_pass, open_desert, point_at_pixel, press_plus, tap }
import ./testing/walls { try_wall }
import ./world { World }

with test_tabs

// No stone goes right beside another, so a wall may stop a unit short of a turn or of its end.
fn wall_along(from: Vec2, to: Vec2) -> List<Vec2> {
  places = hand.places_along(from, to)
  places[2..places.size - 3]
}

fn has_wall(tab: BrowserTab, from: Vec2, to: Vec2) -> Bool {
  wall_along(from, to).all(place => brightness(color_of(tab, place)) < 160)
}

test "a wall has no hole where the drag paused while the view followed an ant" {
  set_time_limit(12m)
  tab = open_desert()
  var world = first_desert()
  scout = ant_at(world, vec2(55.3, 35.9))
  start = world.bodies[scout].at
  tab.click("Follow")
  tap(tab, start)
  wait(3s)
  tab.click("Stone")
  tab.click("Play")
  point_at_pixel(tab, vec2(700, 40))
  tab.pointer_down()
  point_at_pixel(tab, vec2(500, 40))
  wait(4s)
  point_at_pixel(tab, vec2(300, 40))
  tab.pointer_up()
  tab.press("p")
  tab.press("0")
  let_pass(tab, 1s)

  // The view has 20 pixels to a unit, and trails her by a third of a second.
  (pressed, paused) = (start + vec2(12.5, -10.5), start + vec2(2.5, -10.5))
  _ = try_wall(edit world, [pressed, paused])
  for _ in 0..112 { world.step() }
  expect has_wall(tab, pressed, paused)
  expect has_wall(tab, paused, world.bodies[scout].at + vec2(-7.5, -10.5))
}

type Upset = arrow_key | zoom_key | new_size

// Moves the view, and a lens of the test's own with it.
fn upset(tab: BrowserTab, edit lens: Lens, how: Upset) {
  match how {
    :arrow_key => for _ in 0..2 {
      tab.press("down")
      lens.move_aim(vec2(0, 80))
    }
    :zoom_key => {
      press_plus(tab)
      lens.zoom(2)
    }
    :new_size => {
      tab.resize(1200, 604)
      lens.resize(vec2(1200, 500))
    }
  }

  wait(200ms)
}

// The view moves once before the pointer does, and again partway. Returns the sand that was under
// the pointer as it was pressed, and after each of its moves.
fn drag_through(tab: BrowserTab, first: Upset, second: Upset) -> List<Vec2> {
  var lens = Lens()
  lens.resize(vec2(900, 500))
  upset(tab, edit lens, :zoom_key)
  point_at_pixel(tab, vec2(200, 320))
  tab.pointer_down()
  var path: List<Vec2> = [lens.to_field(vec2(200, 320))]
  for (how, x) in [(first, 220), (second, 240)] {
    upset(tab, edit lens, how)
    point_at_pixel(tab, vec2(F32(x), 320))
    path.push(lens.to_field(vec2(F32(x), 320)))
  }

  tab.pointer_up()
  tab.resize(900, 604)
  tab.press("0")
  let_pass(tab, 200ms)
  path
}

test "however the view moves, a drag lays or lifts stones all along the pointer's way over the sand" {
  set_time_limit(12m)
  tab = open_desert()
  for k, first in Upset.all {
    second = Upset.all[(k + 1) % 3]
    tab.press("2")
    path = drag_through(tab, first, second)
    expect has_wall(tab, path[0], path[1]) and has_wall(tab, path[1], path[2])

    // Some bands of sand are as dark as a stone, so this looks for a change.
    places = wall_along(path[0], path[1]) + wall_along(path[1], path[2])
    walled = places.map(place => color_of(tab, place))
    tab.press("3")
    expect drag_through(tab, first, second) == path
    for n, color in walled { expect color_of(tab, places[n]) != color }
  }
}

test "each reason that a stone is refused gets one notice, even while another is up" {
  set_time_limit(12m)
  tab = open_desert()
  nest = World(first_seed).territory.nest(:teal)
  tab.click("Stone")
  drag(tab, nest, vec2(nest.x, -8))
  wait(200ms)
  for refusal in [Refusal.too_near_nest, :outside] {
    expect tab.count(css(".toast"), showing: refusal.message) == 1
  }
}
