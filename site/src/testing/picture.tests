// Reading the picture, and finding places in it where nothing is in the way. A seed always plays
// out the same way, so a test learns where things should be from a world of its own.
import shading { Vec2, direction, vec2 }
import test_tabs { BrowserTab, TestColor, css }
import ../ground/field
import ../rules/colony { Colony }
import ../world { World }
import ./tabs { pixel_of }

pub fn color_of(tab: BrowserTab, place: Vec2) -> TestColor {
  (x, y) = pixel_of(place)
  tab.color_at(css("canvas"), x, y)
}

// While an ant is followed, she's in the middle of the picture, at four times the size.
pub fn close_up_color(tab: BrowserTab, offset: Vec2) -> TestColor {
  color_of(tab, field.size / 2 + offset * 4)
}

// How many of twelve places around the middle of a close-up, or around an `offset` from there, are
// as dark as a followed ant's ring or a nest's entrance.
pub fn darks_around(tab: BrowserTab, radius: F32, offset: Vec2 = Vec2.zero()) -> Int {
  around = List.filled_by(12, k => close_up_color(tab, offset + direction(F32(k)) * radius))
  around.count(color => brightness(color) < 50)
}

pub fn brightness(color: TestColor) -> Int { (color.r + color.g + color.b) / 3 }

pub fn is_nectar(color: TestColor) -> Bool { color.r > color.b > color.g + 25 }

pub fn is_white(color: TestColor) -> Bool { min(min(color.r, color.g), color.b) > 222 }

// Which colony's paint a color is nearest to.
pub fn hue_of(color: TestColor) -> Colony {
  if color.g > color.r { return :teal }
  if color.b > color.g { return :indigo }
  if color.r - color.g > color.g - color.b { :coral } else { :saffron }
}

pub fn is_bare(world: World, place: Vec2) -> Bool {
  world.bodies.all(body => field.distance(body.at, place) > 3)
    and world.piles.all((_, pile) => field.distance(pile.at, place) > 6)
    and not world.stones.any_stone_within(place, 4)
}

pub fn is_uncovered(world: World, place: Vec2) -> Bool {
  world.bodies.all(body => field.distance(body.at, place) > 1.6)
}

// The left end of a strip of bare sand that's twenty units long, and far from the nests.
pub fn bare_strip(world: World) -> Vec2 {
  starts = List.filled_by(field.cell_count, cell => field.keep_inside(field.center_of(cell), 10))
  found = starts.first_where(start => {
    start.x < 150
      and [0, 5, 10, 15, 20].all(x => is_bare(world, start + vec2(F32(x), 0)))
      and Colony.all.all(colony => field.distance(world.territory.nest(colony), start) > 35)
  })

  found else panic("the desert is full")
}
