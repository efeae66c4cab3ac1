import random
import shading { direction }
import ../ground/chance { anywhere, between, scatter }
import ../ground/field
import ../testing/layout { lens_for }

// Her ring is inside the window, and either above the card, or beside it and above the hint.
fn is_in_sight(lens: Lens, place: Vec2, card: Area) -> Bool {
  (point, reach) = (lens.to_window(place), 2.8 * lens.scale())
  is_beside = point.x - reach >= card.bottom_right.x and point.y + reach <= card.bottom_right.y
  reach <= point.x <= lens.window.x - reach
    and reach <= point.y
    and (point.y + reach <= card.top_left.y or is_beside)
}

// She stands still with her rival, and then runs about at up to twelve units a second, four times
// over.
test "a followed ant stays in sight anywhere on the field, however fast she runs" (seed: u32) {
  var rng = random.new(seed)
  windows: List<Vec2> = [
    vec2(320, 367), vec2(360, 493), vec2(568, 173), vec2(700, 600), vec2(1900, 990),
  ]
  window = rng.choice(windows) else panic("there are five")
  card = Area { top_left: vec2(12, window.y - 170), bottom_right: vec2(292, window.y - 30) }
  var lens = lens_for(window.x, window.y), ant = field.keep_inside(anywhere(edit rng, -30), 1)
  lens.drag(window / 2, window / 2, between(edit rng, 0, 12))

  rival = field.keep_inside(ant + scatter(edit rng, 20), 1)
  for _ in 0..90 {
    keep_in_sight(edit lens, Subject { at: ant, rival_at: rival }, card, 1.0 / 30)
  }

  expect is_in_sight(lens, ant, card) and is_in_sight(lens, rival, card)

  for _ in 0..10 {
    step = direction(between(edit rng, 0, 6.3)) * (48.0 / 30)
    for _ in 0..30 {
      ant = field.keep_inside(ant + step, 1)
      lens.resize(window)
      keep_in_sight(edit lens, Subject { at: ant }, card, 1.0 / 30)
      expect is_in_sight(lens, ant, card)
    }
  }

  lens.show_whole_field()
  for _ in 0..150 { lens.glide_back(1.0 / 30) }
  expect field.distance(lens.to_field(window / 2), field.size / 2) < 0.01
}
