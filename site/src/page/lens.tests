import ../testing/layout { lens_for }

test "a large window shows the whole field, and a phone shows its middle" {
  expect lens_for(1800, 1200).to_window(vec2(0, 0)) == vec2(0, 100)
  expect lens_for(400, 700).scale() == 5
  expect lens_for(400, 700).to_field(vec2(200, 350)) == vec2(90, 50)
}

test "zooming keeps the same sand under the pointer" {
  var lens = lens_for(900, 500)
  lens.drag(vec2(200, 100), vec2(200, 100), 4)
  expect lens.scale() == 20 and lens.to_field(vec2(200, 100)) == vec2(40, 20)
}

test "the field can't be dragged or zoomed out of sight" (moves: List<(i16, i16, u8)>) {
  var lens = lens_for(900, 500)
  for (x, y, growth) in moves {
    lens.drag(vec2(450, 250), vec2(F32(x), F32(y)), F32(growth) / 50)
    middle = lens.to_field(vec2(450, 250))
    expect field.keep_inside(middle, 4) == middle and 5 <= lens.scale() <= closest_scale
  }
}
