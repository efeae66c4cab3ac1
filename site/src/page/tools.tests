// Using each tool on the sand, with a mouse, with fingers and with the keys.
import shading { direction }
import test_tabs { BrowserTab, css, wait }
import ../ground/field
import ../testing/layout { lens_for }
import ../testing/picture { bare_strip, brightness, color_of, is_bare, is_nectar }
import ../testing/scenes { ant_at, first_desert }
import ../testing/tabs {
  drag_pointer, finger_down, finger_move, let_pass, open_desert, point_at_pixel, press_plus, tap,
}
import ../testing/walls { ring_around, try_wall }
import ./aim { Aim }
import ./lens { Lens }

with test_tabs

test "the tools drop nectar, lay a wall and lift a stone, where the pointer is" {
  set_time_limit(12m)
  (tab, world) = (open_desert(), first_desert())
  start = bare_strip(world)
  tap(tab, start)
  tab.click("Stone")
  drag_pointer(tab, start + vec2(8, 0), start + vec2(20, 0))
  let_pass(tab, 100ms)
  expect is_nectar(color_of(tab, start))
  for x in 8..=18 {
    expect brightness(color_of(tab, start + vec2(F32(x), 0))) < 160
  }

  tab.click("Lift")
  tap(tab, start + vec2(7, 0))
  tab.click("Stone")
  tap(tab, world.territory.nest(:teal))
  let_pass(tab, 100ms)
  expect brightness(color_of(tab, start + vec2(7, 0))) > 160
  expect brightness(color_of(tab, start + vec2(17, 0))) < 160
  expect tab.is_visible("A stone can't go that close to a nest.")
}

test "food rolls off a stone as it lands, though the world is paused" {
  set_time_limit(12m)
  tab = open_desert()
  place = bare_strip(first_desert()) + vec2(10, 0)
  tap(tab, place)
  tab.click("Stone")
  tap(tab, place)
  let_pass(tab, 100ms)

  // The heap is two and a half units in radius, so none of it would show this far out.
  beside = List.filled_by(24, k => color_of(tab, place + direction(F32(k) * 0.262) * 4.8))
  expect beside.any(is_nectar) and not is_nectar(color_of(tab, place))
}

test "a scout turns as play resumes, for a handful that was dropped beside her in a pause" {
  set_time_limit(12m)
  (tab, world) = (open_desert(), first_desert())
  scout = world.bodies.first_where(body => {
    body.errand is :scout(_)
      and is_bare(world, body.at - body.heading * 12)
      and not world.stones.any_stone_within(body.at, 12)
  }) else panic("nobody is scouting in the open")

  tap(tab, scout.at - scout.heading * 12)
  tab.click("Follow")
  tap(tab, scout.at)
  wait(1s)
  expect tab.is_visible("Scouting the border")

  tab.click("Play")
  wait(200ms)
  expect tab.is_visible("Fetching nectar")
}

test "a ring around a nest leaves the sand's colors and the standings as they were" {
  set_time_limit(12m)
  (tab, world) = (open_desert(), first_desert())
  nest = world.territory.nest(:saffron)
  ring = ring_around(nest, 14, 24).map(place => field.keep_inside(place, 0.5))

  // Saffron's sand, from its far corner to its border, and well clear of the ring's shadow.
  places = List.filled_by(field.cell_count / 37, k => field.center_of(k * 37)).filter(place => {
    world.territory.trespass(:saffron, place) < 3
      and field.distance(place, nest) > 23
      and is_bare(world, place)
  })

  colors = places.map(place => color_of(tab, place))
  figures = tab.texts(css(".standings li"))
  expect places.size > 20
  for tool in ["Stone", "Lift"] {
    tab.click(tool)
    for k in 0..24 { drag_pointer(tab, ring[k], ring[k + 1]) }
    let_pass(tab, 500ms)
    expect (brightness(color_of(tab, nest + vec2(0, 14))) < 160) == (tool == "Stone")
    expect places.map(place => color_of(tab, place)) == colors
    expect tab.texts(css(".standings li")) == figures
  }
}

// The fingers land in order, and the one that stays ends by sliding over `place`. The whole desert
// is in view already, so pinching inward leaves the view as it is.
fn pinch(tab: BrowserTab, place: Vec2, fingers: Int, staying: Int) {
  for finger in 1..=fingers {
    finger_down(tab, finger, place + vec2(if finger == staying { -5 } else { 12 + F32(finger) }, 0))
  }

  finger_move(tab, staying, place)
  for finger in 1..=fingers {
    if finger != staying { tab.finger_up(finger: finger) }
  }

  finger_move(tab, staying, place + vec2(2, 0))
  tab.finger_up(finger: staying)
}

test "no pinch lays or lifts a stone, whichever finger leaves last, and one finger alone does" {
  set_time_limit(12m)
  tab = open_desert()
  place = bare_strip(first_desert()) + vec2(5, 0)
  for (tool, was_bare) in [("Stone", true), ("Lift", false)] {
    tab.click(tool)
    for (fingers, staying) in [(2, 1), (2, 2), (3, 1), (3, 2), (3, 3)] {
      pinch(tab, place, fingers, staying)
    }

    let_pass(tab, 100ms)
    expect (brightness(color_of(tab, place)) > 160) == was_bare

    finger_down(tab, 1, place)
    finger_move(tab, 1, place + vec2(4, 0))
    tab.finger_up(finger: 1)
    let_pass(tab, 100ms)
    expect (brightness(color_of(tab, place)) > 160) != was_bare
  }
}

test "the keys alone can lay a stone in the very corner, zoomed in or not" {
  set_time_limit(12m)
  is_zooming = each(false, true)
  tab = open_desert()
  tab.focus(css("canvas"))
  tab.press("2")
  for _ in 0..4 {
    if is_zooming { press_plus(tab) }
    for _ in 0..8 {
      tab.press("left")
      tab.press("up")
    }
  }

  (sights, sand) = (tab.bounding_box(css(".sights")), tab.bounding_box(css("canvas")))
  expect (sights.x + 7 - sand.x).abs() < 1 and (sights.y + 7 - sand.y).abs() < 1

  // Up close, the stone fills far more of the window.
  tab.press("enter")
  let_pass(tab, 100ms)
  expect (brightness(color_of(tab, vec2(12, 12))) < 160) == is_zooming

  tab.press("0")
  let_pass(tab, 100ms)
  expect brightness(color_of(tab, vec2(1.2, 1.2))) < 160
}

// ## Dragging while the view moves

// No stone goes right beside another, so a wall may stop a unit short of a turn or of its end.
fn wall_along(from: Vec2, to: Vec2) -> List<Vec2> {
  places = hand.places_along(from, to)
  places[2..places.size - 3]
}

fn has_wall(tab: BrowserTab, from: Vec2, to: Vec2) -> Bool {
  wall_along(from, to).all(place => brightness(color_of(tab, place)) < 160)
}

test "a wall has no hole where the drag paused while the view followed an ant" {
  set_time_limit(12m)
  tab = open_desert()
  var world = first_desert()
  scout = ant_at(world, vec2(55.3, 35.9))
  start = world.bodies[scout].at
  tab.click("Follow")
  tap(tab, start)
  wait(3s)
  tab.click("Stone")
  tab.click("Play")
  point_at_pixel(tab, vec2(700, 40))
  tab.pointer_down()
  point_at_pixel(tab, vec2(500, 40))
  wait(4s)
  point_at_pixel(tab, vec2(300, 40))
  tab.pointer_up()
  tab.press("p")
  tab.press("0")
  let_pass(tab, 1s)

  // The view has 20 pixels to a unit, and trails her by a third of a second.
  (pressed, paused) = (start + vec2(12.5, -10.5), start + vec2(2.5, -10.5))
  _ = try_wall(edit world, [pressed, paused])
  for _ in 0..112 { world.step() }
  expect has_wall(tab, pressed, paused)
  expect has_wall(tab, paused, world.bodies[scout].at + vec2(-7.5, -10.5))
}

type Upset = arrow_key | zoom_key | new_size

// Moves the view, and a lens and an aim of the test's own with it.
fn upset(tab: BrowserTab, edit lens: Lens, edit aim: Aim, how: Upset) {
  match how {
    :arrow_key => for _ in 0..2 {
      tab.press("down")
      aim.move(edit lens, vec2(0, 80))
    }
    :zoom_key => {
      press_plus(tab)
      aim.zoom(edit lens, 2)
    }
    :new_size => {
      tab.resize(1200, 604)
      lens.resize(vec2(1200, 500))
    }
  }

  wait(200ms)
}

// The view moves once before the pointer does, and again partway. Returns the sand that was under
// the pointer as it was pressed, and after each of its moves.
fn drag_through(tab: BrowserTab, first: Upset, second: Upset) -> List<Vec2> {
  var lens = lens_for(900, 500), aim = Aim.centered()
  upset(tab, edit lens, edit aim, :zoom_key)
  point_at_pixel(tab, vec2(200, 320))
  tab.pointer_down()
  var path: List<Vec2> = [lens.to_field(vec2(200, 320))]
  for (how, x) in [(first, 220), (second, 240)] {
    upset(tab, edit lens, edit aim, how)
    point_at_pixel(tab, vec2(F32(x), 320))
    path.push(lens.to_field(vec2(F32(x), 320)))
  }

  tab.pointer_up()
  tab.resize(900, 604)
  tab.press("0")
  let_pass(tab, 200ms)
  path
}

test "however the view moves, a drag lays or lifts stones all along the pointer's way over the sand" {
  set_time_limit(12m)
  tab = open_desert()
  for k, first in Upset.all {
    second = Upset.all[(k + 1) % 3]
    tab.press("2")
    path = drag_through(tab, first, second)
    expect has_wall(tab, path[0], path[1]) and has_wall(tab, path[1], path[2])

    // Some bands of sand are as dark as a stone, so this looks for a change.
    places = wall_along(path[0], path[1]) + wall_along(path[1], path[2])
    walled = places.map(place => color_of(tab, place))
    tab.press("3")
    expect drag_through(tab, first, second) == path
    for n, color in walled { expect color_of(tab, places[n]) != color }
  }
}
