import shading { vec2 }
import ../testing/layout { lens_for }

type Pixels = Int where 300 <= it <= 3840

// This steers as a person would, with the arrow keys' steps of 80 pixels, zooming in as it goes.
test "the keys can aim at any place in any window, and keep it in view" (
  width: Pixels,
  height: Pixels,
  across: u8,
  down: u8,
) {
  var lens = lens_for(F32(width), F32(height)), aim = Aim.centered()
  target = field.size * vec2(F32(across), F32(down)) / 255
  for _ in 0..5 {
    aim.zoom(edit lens, 2)
    for _ in 0..80 {
      off = (target - aim.place(lens)) * lens.scale()
      aim.move(edit lens, off.map(pixels => if pixels > 40 {
        80
      } else if pixels < -40 {
        -80
      } else {
        0
      }))

      point = lens.to_window(aim.place(lens))
      expect -0.1 < point.x < F32(width) + 0.1 and -0.1 < point.y < F32(height) + 0.1
    }
  }

  expect field.distance(aim.place(lens), target) < 1.1
}
