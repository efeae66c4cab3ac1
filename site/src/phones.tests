// The page on a small touch screen, where buttons are larger than they are for a mouse.
import shading { Vec2, direction, vec2 }
import test_tabs { BoundingBox, BrowserTab, css, wait }
import ./ground/field
import ./hand { Touch }
import ./page/area { Area }
import ./page/lens { Lens }
import ./page/stage { first_seed }
import ./portrait { Portrait, ant_near }
import ./testing/layout { check_shown, check_top_bar, is_inside }
import ./testing/picture { brightness }
import ./testing/scenes { ant_ids, first_desert }
import ./testing/tabs { let_pass, open_on_phone, tap }
import ./world { World }

with test_tabs

fn check_toolbar(tab: BrowserTab) {
  buttons = check_shown(tab, ".toolbar button")
  expect buttons.size >= 8 and buttons.all(box => box.width >= 44.0 and box.height >= 44.0)
}

test "on a narrow phone, both bars show whole, and the guide opens and closes" {
  set_time_limit(4m)
  (width, height) = each((320, 568), (360, 700), (375, 553), (390, 664))
  tab = open_on_phone(width, height)
  check_top_bar(tab)
  check_toolbar(tab)
  expect tab.texts(css(".standings strong"))
    == ["Coral 27%", "Indigo 26%", "Saffron 26%", "Teal 21%"]

  tab.tap("Guide")
  wait(1s)
  expect tab.is_visible("How to count an army")
    and check_shown(tab, ".guide header button").size == 1
  tab.tap("Close")
  wait(1s)
  expect not tab.is_visible("How to count an army")
}

// The styles change at multiples of eight pixels, so this looks at each side of every one. The
// stone is on Coral's nest, and its notice stays up throughout.
test "at every width from 320 up, each button and figure is whole, and no notice covers a button" {
  set_time_limit(10m)
  tab = open_on_phone(900, 604)
  tab.tap("Stone")
  tap(tab, World(first_seed).territory.nest(:coral))
  wait(200ms)
  for eighth in 40..=160 {
    for width in [eighth * 8, eighth * 8 + 1] {
      tab.resize(width, if width < 568 { 553 } else { 320 })
      check_top_bar(tab)
      check_toolbar(tab)
      expect check_shown(tab, ".toolbar button, .toasts > *").size > 8
    }
  }
}

test "on the smallest phone, either way up, the question about a new desert can be answered" {
  set_time_limit(4m)
  tab = open_on_phone(900, 604)
  tab.tap("Lift")
  tap(tab, World(first_seed).stones.all[0].at)
  (width, height) = each((320, 553), (568, 320))
  tab.resize(width, height)
  tab.tap("New desert")
  wait(1s)
  expect check_shown(tab, "dialog button").size == 2
}

fn lens_of(tab: BrowserTab) -> Lens {
  sand = tab.bounding_box(css("canvas"))
  var lens = Lens()
  lens.resize(vec2(F32(sand.width.round()), F32(sand.height.round())))
  lens
}

// The square of the window that reaches this many units each way from a place.
fn square_around(tab: BrowserTab, lens: Lens, place: Vec2, reach: F32) -> BoundingBox {
  (corner, side) = (lens.to_window(place - reach).to_f64(), F64(2 * reach * lens.scale()))
  BoundingBox {
    x: corner.x,
    y: corner.y + tab.bounding_box(css("canvas")).y,
    width: side,
    height: side,
  }
}

fn area_of(box: BoundingBox, sand: BoundingBox) -> Area {
  top_left = vec2(F32(box.x), F32(box.y - sand.y)).map(x => x.round())
  Area {
    top_left,
    bottom_right: top_left + vec2(F32(box.width), F32(box.height)).map(x => x.round()),
  }
}

fn rival_of(world: World, id: Int) -> Vec2 {
  world.bodies[if world.roster.ants[id].duty is :displaying(other) { other } else { id }].at
}

// A lens of the test's own says where she should be, and her ring in the picture bears it out.
fn check_in_sight(tab: BrowserTab, world: World, id: Int) {
  let_pass(tab, 3s)
  (at, rival) = (world.bodies[id].at, rival_of(world, id))
  (card, sand) = (tab.bounding_box(css(".ant-card")), tab.bounding_box(css("canvas")))
  var lens = lens_of(tab)
  for _ in 0..50 { lens.glide_to(at, rival, area_of(card, sand), 0.1) }
  ring = List.filled_by(12, k => lens.to_window(at + direction(F32(k)) * 2.7).to_f64())
  expect ring.count(point => brightness(tab.color_at(css("canvas"), point.x, point.y)) < 80) >= 4

  covers = tab.bounding_boxes(css(".ant-card, .hint, .scoreboard"))
  for square in [square_around(tab, lens, at, 2.8), square_around(tab, lens, rival, 1.5)] {
    expect is_inside(square, sand) and not covers.any(cover => cover.overlaps(square))
  }

  expect not card.overlaps(tab.bounding_box(css(".hint")))
  parts = check_shown(tab, ".ant-card :is(h2, p, dt, dd)") + check_shown(tab, ".ant-card button")
  expect is_inside(card, sand) and parts.all(part => is_inside(part, card))
  expect tab.count(css(".ant-card dd")) == if world.roster.ants[id].is_called() { 5 } else { 0 }
}

test "on an upright phone, a displaying ant shows with her rival and her whole card" {
  set_time_limit(10m)
  (tab, world) = (open_on_phone(360, 640), first_desert())
  point = vec2(190, 362 - F32(tab.bounding_box(css("canvas")).y))
  id = ant_near(world, lens_of(tab).to_field(point), 4) else panic("nobody is there")
  tab.tap("Follow")
  tab.finger_down(css("canvas"), F64(point.x), F64(point.y))
  tab.finger_up()
  for (width, height) in [(360, 640), (390, 664), (375, 553), (320, 568)] {
    tab.resize(width, height)
    check_in_sight(tab, world, id)
    expect tab.is_visible("Indigo worker") and tab.is_visible("Standing tall at a rival")
  }

  tab.tap("Stop following")
  expect not tab.is_visible("Indigo worker")
}

// No ant of the first desert is in a corner, so stones nudge one there, and are lifted again.
fn herd_into_corner(tab: BrowserTab, edit world: World, corner: Vec2) -> Int {
  id = ant_near(world, corner + vec2(35, 0), 30) else panic("nobody is near")
  for _ in 0..30 {
    at = world.bodies[id].at
    if field.distance(at, corner) < 4 { break }
    place = (at + field.toward(corner, at) * 1.5).map(x => x.round())
    for (key, touch) in [("2", Touch.place_stone(place)), ("3", :lift_stone(place))] {
      tab.press(key)
      tap(tab, place)
      expect hand.apply(edit world, touch) is none
    }
  }

  expect field.distance(world.bodies[id].at, corner) < 4
  id
}

// They're a forager in the bottom left corner, the ant nearest to the opposite one, the one whose
// rival is farthest off, and the called one with the most words on her card.
test "whoever is followed is in sight with her rival and her card, in a window of any shape" {
  set_time_limit(20m)
  tab = open_on_phone(900, 604)
  var world = first_desert()
  cornered = herd_into_corner(tab, edit world, vec2(0, 100))
  ids = ant_ids(world)
  others = [
    ant_near(world, vec2(180, 0), 50),
    ids.max_by(id => field.distance(world.bodies[id].at, rival_of(world, id))),
    ids.max_by(id => Portrait.of(world, id).activity.words.size),
  ]

  tab.tap("Follow")
  for id in [cornered] + others.map(other => other else panic("there are ants")) {
    tap(tab, world.bodies[id].at)
    for (width, height) in [(900, 604), (320, 553), (568, 320)] {
      tab.resize(width, height)
      check_in_sight(tab, world, id)
    }

    tab.tap("Stop following")
    tab.resize(900, 604)
    tab.press("0")
    wait(4s)
  }
}
