import random
import shading { direction }
import ../ground/chance { anywhere, between, scatter }

fn lens_for(width: F32, height: F32) -> Lens {
  var lens = Lens()
  lens.resize(vec2(width, height))
  lens
}

test "a large window shows the whole field, and a phone shows its middle" {
  expect lens_for(1800, 1200).to_window(vec2(0, 0)) == vec2(0, 100)
  expect lens_for(400, 700).scale() == 5
  expect lens_for(400, 700).to_field(vec2(200, 350)) == vec2(90, 50)
}

test "zooming keeps the same sand under the pointer" {
  var lens = lens_for(900, 500)
  lens.drag(vec2(200, 100), vec2(200, 100), 4)
  expect lens.scale() == 20 and lens.to_field(vec2(200, 100)) == vec2(40, 20)
}

test "the field can't be dragged or zoomed out of sight" (moves: List<(i16, i16, u8)>) {
  var lens = lens_for(900, 500)
  for (x, y, growth) in moves {
    lens.drag(vec2(450, 250), vec2(F32(x), F32(y)), F32(growth) / 50)
    middle = lens.to_field(vec2(450, 250))
    expect field.keep_inside(middle, 4) == middle and 5 <= lens.scale() <= closest_scale
  }
}

type Pixels = Int where 300 <= it <= 3840

// This steers as a person would, with the arrow keys' steps of 80 pixels, zooming in as it goes.
test "the keys can aim at any place in any window, and keep it in view" (
  width: Pixels,
  height: Pixels,
  across: u8,
  down: u8,
) {
  var lens = lens_for(F32(width), F32(height))
  target = field.size * vec2(F32(across), F32(down)) / 255
  for _ in 0..5 {
    lens.zoom(2)
    for _ in 0..80 {
      off = (target - lens.aim()) * lens.scale()
      lens.move_aim(off.map(pixels => if pixels > 40 {
        80
      } else if pixels < -40 {
        -80
      } else {
        0
      }))

      point = lens.to_window(lens.aim())
      expect -0.1 < point.x < F32(width) + 0.1 and -0.1 < point.y < F32(height) + 0.1
    }
  }

  expect field.distance(lens.aim(), target) < 1.1
}

// Her ring is inside the window, and either above the card, or beside it and above the hint.
fn is_in_sight(lens: Lens, place: Vec2, card: Area) -> Bool {
  (point, reach) = (lens.to_window(place), 2.8 * lens.scale())
  is_beside = point.x - reach >= card.bottom_right.x and point.y + reach <= card.bottom_right.y
  reach <= point.x <= lens.window.x - reach
    and reach <= point.y
    and (point.y + reach <= card.top_left.y or is_beside)
}

// She stands still with her rival, and then runs about at up to twelve units a second, four times
// over.
test "a followed ant stays in sight anywhere on the field, however fast she runs" (seed: u32) {
  var rng = random.new(seed)
  windows: List<Vec2> = [
    vec2(320, 367), vec2(360, 493), vec2(568, 173), vec2(700, 600), vec2(1900, 990),
  ]
  window = rng.choice(windows) else panic("there are five")
  card = Area { top_left: vec2(12, window.y - 170), bottom_right: vec2(292, window.y - 30) }
  var lens = lens_for(window.x, window.y), ant = field.keep_inside(anywhere(edit rng, -30), 1)
  lens.zoom(between(edit rng, 0, 12))

  rival = field.keep_inside(ant + scatter(edit rng, 20), 1)
  for _ in 0..90 { lens.glide_to(ant, rival, card, 1.0 / 30) }
  expect is_in_sight(lens, ant, card) and is_in_sight(lens, rival, card)

  for _ in 0..10 {
    step = direction(between(edit rng, 0, 6.3)) * (48.0 / 30)
    for _ in 0..30 {
      ant = field.keep_inside(ant + step, 1)
      lens.resize(window)
      lens.glide_to(ant, ant, card, 1.0 / 30)
      expect is_in_sight(lens, ant, card)
    }
  }

  lens.zoom(0)
  for _ in 0..150 { lens.glide_back(1.0 / 30) }
  expect field.distance(lens.to_field(window / 2), field.size / 2) < 0.01
}
