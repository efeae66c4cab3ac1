// Following an ant: her card, and the view that keeps her in sight.
import shading { direction }
import test_tabs { BoundingBox, BrowserTab, becomes_true, css, wait }
import ../ground/field
import ../hand { Touch }
import ../testing/feasts {
  catch_up, check_standings_against, feed_coral, places_around, places_on_phone_and_desktop,
}
import ../testing/layout { check_shown, is_inside, lens_for }
import ../testing/picture { brightness, color_of, darks_around }
import ../testing/scenes { ant_ids, first_desert }
import ../testing/tabs { let_pass, open_desert, open_on_phone, pause, point_at_pixel, tap }
import ./lens { Lens }

with test_tabs

test "following an ant brings her to the middle, and shows what she believes" {
  set_time_limit(12m)
  (tab, world) = (open_desert(), first_desert())
  id = world.roster.ants.find_where(ant => ant.duty is :displaying(_) and ant.colony == :saffron)
    else panic("Saffron isn't displaying")
  tab.click("Follow")
  tap(tab, world.bodies[id].at)
  let_pass(tab, 3s)
  tally = world.roster.ants[id].tally
  expect tab.is_visible("Saffron worker") and tab.is_visible("Standing tall at a rival")
  expect tab.texts(css(".ant-card dd"))[..4] == [
    "{tally.encounters}",
    "0.0 s",
    "{(F64(tally.usual_wait) / 30.0).to_fixed(1)} s",
    "{(F64(tally.odds()) / 10.0).round().to_fixed(0)} foes to 10 friends",
  ]

  // The view is four times closer now, and a dark ring goes around her.
  expect darks_around(tab, 2.7) >= 4
  expect brightness(color_of(tab, field.size / 2)) < 130

  tab.click("Stop following")
  expect not tab.is_visible("Saffron worker")
}

// A close-up has 20 pixels to a unit, so the drag leaves her ten units left of the middle.
test "the view stays where it's dragged, and her card stays until a tap picks nobody" {
  set_time_limit(12m)
  tab = open_desert()
  tab.click("Follow")
  tap(tab, vec2(55.3, 35.9))
  wait(3s)
  point_at_pixel(tab, vec2(700, 100))
  tab.pointer_down()
  point_at_pixel(tab, vec2(500, 100))
  tab.pointer_up()
  let_pass(tab, 3s)
  expect darks_around(tab, 2.7, offset: vec2(-10, 0)) >= 4 and darks_around(tab, 2.7) < 4
  expect tab.is_visible("Scouting the border")

  tab.press("0")
  wait(500ms)
  expect tab.is_visible("Scouting the border")

  tap(tab, vec2(60, 85))
  wait(500ms)
  expect tab.count(css(".ant-card")) == 0
}

// Who is the first to go below, and in how many seconds.
fn first_to_sleep(take world: World) -> (Int, Int) {
  start = world.tick
  while not world.bodies.any(body => body.is_below()) and world.tick < 9000 { world.step() }
  id = world.bodies.find_where(body => body.is_below()) else panic("nobody sleeps")
  (id, (world.tick - start) / 30)
}

// Other ants walk over Coral's entrance. This is how long it is from when the first goes below
// until the middle of a second in which none is on it.
fn time_until_entrance_is_clear(take world: World) -> Duration {
  while not world.bodies.any(body => body.is_below()) { world.step() }
  (start, nest) = (world.tick, world.territory.nest(:coral))
  var clear_ticks = 0
  while clear_ticks < 30 {
    world.step()
    is_clear = world.bodies.all(body => body.is_below() or field.distance(body.at, nest) > 2)
    clear_ticks = if is_clear { clear_ticks + 1 } else { 0 }
  }

  1s * (world.tick - start - 15) / 30
}

test "the view waits at the nest of an ant who's asleep, and goes on with her when she wakes" {
  set_time_limit(30m)
  tab = open_desert()
  places = places_on_phone_and_desktop(tab)
  var world = feed_coral(tab)
  (id, seconds) = first_to_sleep(world)
  tab.click("Follow")
  tap(tab, world.bodies[id].at)
  wait(500ms)
  tab.press("p")

  // Her walk home may take less than one of the slow frames.
  wait(1s * (seconds - 2))
  tab.set_frame_rate(30)
  expect becomes_true(4s, () => tab.is_visible("Going home to sleep"))
  expect becomes_true(4s, () => tab.is_visible("Asleep in the nest"))
  tab.set_frame_rate(4)
  wait(time_until_entrance_is_clear(world))
  pause(tab)
  let_pass(tab, 3s)
  catch_up(edit world, tab)
  expect world.bodies[id].is_below() and tab.count(css(".colony-coral .asleep")) == 1
  expect tab.is_visible("Her colony wakes its sleepers when it has 300 honey.")

  // The dark of the entrance is in the middle, and there's no ring around it.
  expect darks_around(tab, 0.9) >= 10 and darks_around(tab, 2.7) < 4
  expect places_on_phone_and_desktop(tab) == places
  check_standings_against(tab, world)

  tab.click("Food")
  for place in places_around(field.size / 2, 24, 12) { tap(tab, place) }
  tab.press("p")
  expect becomes_true(3m, () => not tab.is_visible("Asleep in the nest"))

  // The heaps around the nest hide her ring until she has walked clear of them.
  wait(8s)
  pause(tab)
  let_pass(tab, 3s)
  expect tab.is_visible("Coral worker")
  expect darks_around(tab, 0.9) < 10 and darks_around(tab, 2.7) >= 4
}

// ## In a window of any shape

fn lens_of(tab: BrowserTab) -> Lens {
  sand = tab.bounding_box(css("canvas"))
  lens_for(F32(sand.width.round()), F32(sand.height.round()))
}

// The square of the window that reaches this many units each way from a place.
fn square_around(tab: BrowserTab, lens: Lens, place: Vec2, reach: F32) -> BoundingBox {
  (corner, side) = (lens.to_window(place - reach).to_f64(), F64(2 * reach * lens.scale()))
  BoundingBox {
    x: corner.x,
    y: corner.y + tab.bounding_box(css("canvas")).y,
    width: side,
    height: side,
  }
}

fn area_on_sand(box: BoundingBox, sand: BoundingBox) -> Area {
  top_left = vec2(F32(box.x), F32(box.y - sand.y)).map(x => x.round())
  Area {
    top_left,
    bottom_right: top_left + vec2(F32(box.width), F32(box.height)).map(x => x.round()),
  }
}

fn rival_of(world: World, id: Int) -> Vec2 {
  world.bodies[if world.roster.ants[id].duty is :displaying(other) { other } else { id }].at
}

// A lens of the test's own says where she should be, and her ring in the picture bears it out.
fn check_in_sight(tab: BrowserTab, world: World, id: Int) {
  let_pass(tab, 3s)
  (at, rival) = (world.bodies[id].at, rival_of(world, id))
  (card_box, sand) = (tab.bounding_box(css(".ant-card")), tab.bounding_box(css("canvas")))
  var lens = lens_of(tab)
  for _ in 0..50 {
    framing.keep_in_sight(
      edit lens,
      Subject { at, rival_at: rival },
      area_on_sand(card_box, sand),
      0.1,
    )
  }

  ring = List.filled_by(12, k => lens.to_window(at + direction(F32(k)) * 2.7).to_f64())
  expect ring.count(point => brightness(tab.color_at(css("canvas"), point.x, point.y)) < 80) >= 4

  covers = tab.bounding_boxes(css(".ant-card, .hint, .scoreboard"))
  for square in [square_around(tab, lens, at, 2.8), square_around(tab, lens, rival, 1.5)] {
    expect is_inside(square, sand) and not covers.any(cover => cover.overlaps(square))
  }

  expect not card_box.overlaps(tab.bounding_box(css(".hint")))
  parts = check_shown(tab, ".ant-card :is(h2, p, dt, dd)") + check_shown(tab, ".ant-card button")
  expect is_inside(card_box, sand) and parts.all(part => is_inside(part, card_box))
  expect tab.count(css(".ant-card dd")) == if world.roster.ants[id].is_called() { 5 } else { 0 }
}

test "on an upright phone, a displaying ant shows with her rival and her whole card" {
  set_time_limit(10m)
  (tab, world) = (open_on_phone(360, 640), first_desert())
  point = vec2(190, 362 - F32(tab.bounding_box(css("canvas")).y))
  id = ant_near(world, lens_of(tab).to_field(point), 4) else panic("nobody is there")
  tab.tap("Follow")
  tab.finger_down(css("canvas"), F64(point.x), F64(point.y))
  tab.finger_up()
  for (width, height) in [(360, 640), (390, 664), (375, 553), (320, 568)] {
    tab.resize(width, height)
    check_in_sight(tab, world, id)
    expect tab.is_visible("Indigo worker") and tab.is_visible("Standing tall at a rival")
  }

  tab.tap("Stop following")
  expect not tab.is_visible("Indigo worker")
}

// No ant of the first desert is in a corner, so stones nudge one there, and are lifted again.
fn herd_into_corner(tab: BrowserTab, edit world: World, corner: Vec2) -> Int {
  id = ant_near(world, corner + vec2(35, 0), 30) else panic("nobody is near")
  for _ in 0..30 {
    at = world.bodies[id].at
    if field.distance(at, corner) < 4 { break }
    place = (at + field.toward(corner, at) * 1.5).map(x => x.round())
    for (key, touch) in [("2", Touch.place_stone(place)), ("3", :lift_stone(place))] {
      tab.press(key)
      tap(tab, place)
      expect hand.apply(edit world, touch) is none
    }
  }

  expect field.distance(world.bodies[id].at, corner) < 4
  id
}

// They're a forager in the bottom left corner, the ant nearest to the opposite one, the one whose
// rival is farthest off, and the called one with the most words on her card.
test "whoever is followed is in sight with her rival and her card, in a window of any shape" {
  set_time_limit(20m)
  tab = open_on_phone(900, 604)
  var world = first_desert()
  cornered = herd_into_corner(tab, edit world, vec2(0, 100))
  ids = ant_ids(world)
  others = [
    ant_near(world, vec2(180, 0), 50),
    ids.max_by(id => field.distance(world.bodies[id].at, rival_of(world, id))),
    ids.max_by(id => Portrait.of(world, id).activity.words.size),
  ]

  tab.tap("Follow")
  for id in [cornered] + others.map(other => other else panic("there are ants")) {
    tap(tab, world.bodies[id].at)
    for (width, height) in [(900, 604), (320, 553), (568, 320)] {
      tab.resize(width, height)
      check_in_sight(tab, world, id)
    }

    tab.tap("Stop following")
    tab.resize(900, 604)
    tab.press("0")
    wait(4s)
  }
}
