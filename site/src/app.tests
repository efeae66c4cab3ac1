// These tests look at the picture. A seed always plays out the same way, so they learn where things
// should be from a world of their own.
import shading { Vec2, direction }
import test_tabs { BrowserTab, TestColor, css, open_blank_tab, open_tab, wait }
import ./ground/field
import ./rules/colony { Colony }

with test_tabs

// At this size, a unit of the field is five pixels. Asking for less motion starts the page paused.
fn open_desert() -> BrowserTab {
  tab = open_blank_tab()
  tab.add_gpu()
  tab.resize(900, 500)
  tab.set_frame_rate(10)
  tab.set_reduced_motion(true)
  tab.visit("/")
  wait(200ms)
  tab
}

fn color_of(tab: BrowserTab, place: Vec2) -> TestColor {
  tab.color_at(css("canvas"), F64(place.x) * 5, F64(place.y) * 5)
}

fn brightness(color: TestColor) -> Int { (color.r + color.g + color.b) / 3 }

fn is_nectar(color: TestColor) -> Bool { color.r > color.b > color.g + 25 }

// Which colony's paint a color is nearest to.
fn hue_of(color: TestColor) -> Colony {
  if color.g > color.r { return :teal }
  if color.b > color.g { return :indigo }
  if color.r - color.g > color.g - color.b { :coral } else { :saffron }
}

// An ant with nobody near enough to cover her.
fn loner_of(world: World, colony: Colony) -> Int {
  for id, body in world.bodies {
    is_alone = world.bodies.count(other => field.distance(other.at, body.at) < 4) == 1
    if is_alone and world.roster.ants[id].colony == colony { return id }
  }

  panic("every ant is in a crowd")
}

fn is_bare(world: World, place: Vec2) -> Bool {
  world.bodies.all(body => field.distance(body.at, place) > 3)
    and world.piles.all((_, pile) => field.distance(pile.place(), place) > 6)
    and not world.stones.any_within(place, 4)
}

test "the sand has its holder's color, and stones stand on it" {
  set_time_limit(2m)
  (tab, world) = (open_desert(), World.under_way(1))
  for colony in Colony.all {
    around = List.filled_by(24, k => world.territory.nest(colony) + direction(F32(k)) * 9)
    bare = around.filter(place => is_bare(world, place))
    expect not bare.is_empty() and bare.all(place => hue_of(color_of(tab, place)) == colony)
  }

  in_view = world.stones.all.filter(stone => field.keep_inside(stone.at, 1) == stone.at)
  for stone in in_view { expect brightness(color_of(tab, stone.at)) < 160 }
}

test "ants, nests and nectar are drawn where they are" {
  set_time_limit(2m)
  (tab, world) = (open_desert(), World.under_way(1))
  for colony in Colony.all {
    id = loner_of(world, colony)
    gaster = color_of(tab, world.bodies[id].at - world.bodies[id].heading * 0.6)
    expect brightness(gaster) < 130 and hue_of(gaster) == colony
    expect brightness(color_of(tab, world.territory.nest(colony))) < 50
  }

  places = world.piles.values().map(pile => pile.place())
  uncovered = places.filter(place => world.bodies.all(body => field.distance(body.at, place) > 1.5))
  expect not uncovered.is_empty() and uncovered.all(place => is_nectar(color_of(tab, place)))
}

test "sand that has changed hands is banded in its new holder's colors, and other sand is plain" {
  set_time_limit(2m)
  (tab, world, at_first) = (open_desert(), World.under_way(1), World(1).territory)
  var won = List<Int>(), kept = List<Int>()
  for cell in 0..field.cell_count by 3 {
    place = field.center_of(cell)
    is_inland =
      field.keep_inside(place, 12) == place and world.territory.trespass(:coral, place) > 2.5
    if not is_inland or world.territory.holder_at(place) != :saffron or not is_bare(world, place) {
      continue
    }

    if field.distance(place, world.territory.nest(:saffron)) < 9 { continue }
    if at_first.holder_at(place) == :coral {
      won.push(color_of(tab, place).b)
    } else if at_first.trespass(:coral, place) > 4 and kept.size < 60 {
      kept.push(color_of(tab, place).b)
    }
  }

  expect spread(won) > 60 and spread(kept) < 40
}

fn spread(values: [Int]) -> Int { (values.max() else 0) - (values.min() else 0) }

test "a browser that has no GPU is told so" {
  tab = open_tab("/")
  expect tab.is_visible("This page needs a browser that has WebGPU.")
}
