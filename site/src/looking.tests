// Helpers for tests that open the page and look at the picture.
import shading { Vec2 }
import test_tabs { BrowserTab, TestColor, css, open_blank_tab, wait }
import ./ground/field
import ./rules/colony { Colony }
import ./world { World }

const bar_height = 52

// At this size, a unit of the field is five pixels. Asking for less motion starts the page paused.
pub fn open_desert() -> BrowserTab {
  tab = open_blank_tab()
  tab.add_gpu()
  tab.resize(900, 500 + 2 * bar_height)
  tab.set_frame_rate(10)
  tab.set_reduced_motion(true)
  tab.visit("/")
  let_pass(tab, 200ms)
  tab
}

// The test's GPU is slow, so only the last frames of a wait are drawn.
pub fn let_pass(tab: BrowserTab, time: Duration) {
  tab.set_gpu_drawing(false)
  wait(time)
  tab.set_gpu_drawing(true)
  wait(200ms)
  tab.set_gpu_drawing(false)
}

pub fn point_at(tab: BrowserTab, place: Vec2) {
  tab.point_at(css("canvas"), F64(place.x) * 5, F64(place.y) * 5)
}

pub fn tap(tab: BrowserTab, place: Vec2) {
  point_at(tab, place)
  tab.pointer_down()
  tab.pointer_up()
}

pub fn drag(tab: BrowserTab, from: Vec2, to: Vec2) {
  point_at(tab, from)
  tab.pointer_down()
  point_at(tab, to)
  tab.pointer_up()
}

pub fn finger_down(tab: BrowserTab, finger: Int, place: Vec2) {
  tab.finger_down(css("canvas"), F64(place.x) * 5, F64(place.y) * 5, finger: finger)
}

pub fn finger_move(tab: BrowserTab, finger: Int, place: Vec2) {
  tab.finger_move(css("canvas"), F64(place.x) * 5, F64(place.y) * 5, finger: finger)
}

pub fn color_of(tab: BrowserTab, place: Vec2) -> TestColor {
  tab.color_at(css("canvas"), F64(place.x) * 5, F64(place.y) * 5)
}

pub fn brightness(color: TestColor) -> Int { (color.r + color.g + color.b) / 3 }

pub fn is_nectar(color: TestColor) -> Bool { color.r > color.b > color.g + 25 }

pub fn is_white(color: TestColor) -> Bool { min(min(color.r, color.g), color.b) > 222 }

// Which colony's paint a color is nearest to.
pub fn hue_of(color: TestColor) -> Colony {
  if color.g > color.r { return :teal }
  if color.b > color.g { return :indigo }
  if color.r - color.g > color.g - color.b { :coral } else { :saffron }
}

// An ant with nobody near enough to cover her.
pub fn loner_of(world: World, colony: Colony) -> Int {
  for id, body in world.bodies {
    is_alone = world.bodies.count(other => field.distance(other.at, body.at) < 4) == 1
    if is_alone and world.roster.ants[id].colony == colony { return id }
  }

  panic("every ant is in a crowd")
}

pub fn is_bare(world: World, place: Vec2) -> Bool {
  world.bodies.all(body => field.distance(body.at, place) > 3)
    and world.piles.all((_, pile) => field.distance(pile.at, place) > 6)
    and not world.stones.any_within(place, 4)
}

pub fn is_uncovered(world: World, place: Vec2) -> Bool {
  world.bodies.all(body => field.distance(body.at, place) > 1.6)
}
