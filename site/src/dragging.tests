// Walls that are dragged on the page, while other things are going on.
import shading { Vec2, vec2 }
import test_tabs { BrowserTab, css, wait }
import ./hand
import ./looking { brightness, color_of, let_pass, open_desert, tap }
import ./page/stage { first_seed }
import ./portrait { ant_near }
import ./world { World }

with test_tabs

fn move_to(tab: BrowserTab, point: Vec2) { tab.point_at(css("canvas"), F64(point.x), F64(point.y)) }

// A drag's last stone may be a few units short of where it ends.
fn has_wall(tab: BrowserTab, from: Vec2, to: Vec2) -> Bool {
  places = hand.places_along(from, to)
  places[..places.size - 3].all(place => brightness(color_of(tab, place)) < 160)
}

test "a wall has no hole where the drag paused while the view followed an ant" {
  set_time_limit(12m)
  tab = open_desert()
  var world = World.under_way(first_seed)
  scout = ant_near(world, vec2(55.3, 35.9), 0.1) else panic("she has moved")
  start = world.bodies[scout].at
  tab.click("Follow")
  tap(tab, start)
  wait(3s)
  tab.click("Stone")
  tab.click("Play")
  move_to(tab, vec2(700, 40))
  tab.pointer_down()
  move_to(tab, vec2(500, 40))
  wait(4s)
  move_to(tab, vec2(300, 40))
  tab.pointer_up()
  tab.press("p")
  tab.press("0")
  let_pass(tab, 1s)

  // The view has 20 pixels to a unit, and trails her by a third of a second.
  (pressed, paused) = (start + vec2(12.5, -10.5), start + vec2(2.5, -10.5))
  for place in hand.places_along(pressed, paused) {
    _ = hand.apply(edit world, :place_stone(place))
  }

  for _ in 0..112 { world.step() }
  expect has_wall(tab, pressed, paused)
  expect has_wall(tab, paused, world.bodies[scout].at + vec2(-7.5, -10.5))
}
