// These tests look at the picture. A seed always plays out the same way, so they learn where things
// should be from a world of their own.
import shading { Vec2 }
import test_tabs { BrowserTab, TestColor, css, open_blank_tab, open_tab, wait }
import ./ground/field
import ./rules/colony { Colony }

with test_tabs

// At this size, a unit of the field is five pixels. Asking for less motion starts the page paused.
fn open_desert() -> BrowserTab {
  tab = open_blank_tab()
  tab.add_gpu()
  tab.resize(900, 500)
  tab.set_frame_rate(10)
  tab.set_reduced_motion(true)
  tab.visit("/")
  wait(200ms)
  tab
}

fn color_of(tab: BrowserTab, place: Vec2) -> TestColor {
  tab.color_at(css("canvas"), F64(place.x) * 5, F64(place.y) * 5)
}

fn brightness(color: TestColor) -> Int { (color.r + color.g + color.b) / 3 }

fn is_nectar(color: TestColor) -> Bool { color.r > color.b > color.g + 25 }

// Which colony's paint a color is nearest to.
fn hue_of(color: TestColor) -> Colony {
  if color.g > color.r { return :teal }
  if color.b > color.g { return :indigo }
  if color.r - color.g > color.g - color.b { :coral } else { :saffron }
}

test "the sand has its holder's color, and stones stand on it" {
  set_time_limit(2m)
  (tab, world) = (open_desert(), World(1))
  for colony in Colony.all {
    expect hue_of(color_of(tab, world.territory.nest(colony) + vec2(0, 9))) == colony
  }

  in_view = world.stones.all.filter(stone => field.keep_inside(stone.at, 1) == stone.at)
  for stone in in_view { expect brightness(color_of(tab, stone.at)) < 160 }
}

test "ants, nests and nectar are drawn where they are" {
  set_time_limit(2m)
  (tab, world) = (open_desert(), World(1))
  for colony in Colony.all {
    id = world.roster.ants.find_where(ant => ant.colony == colony) else panic("no such ant")
    gaster = color_of(tab, world.bodies[id].at - world.bodies[id].heading * 0.6)
    expect brightness(gaster) < 130 and hue_of(gaster) == colony
    expect brightness(color_of(tab, world.territory.nest(colony))) < 50
  }

  for _, pile in world.piles { expect is_nectar(color_of(tab, pile.place())) }
}

test "a browser that has no GPU is told so" {
  tab = open_tab("/")
  expect tab.is_visible("This page needs a browser that has WebGPU.")
}
