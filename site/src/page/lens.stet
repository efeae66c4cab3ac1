// Which part of the field the window shows.
import shading { Camera2d, Vec2, clamp, exp, mix, vec2 }
import ../ground/field

// The closest view has this many pixels to a unit of the field.
const closest_scale: F32 = 56
const close_up_scale: F32 = 20

// Ants are specks at less than this, so a small window begins with only part of the field.
const legible_scale: F32 = 5

// `window` is in CSS pixels. `chosen_scale` is none until the viewer zooms. The keyboard aims at
// the center, but goes on by `overshoot` where the view has to stop.
pub type Lens {
  pub readonly window: Vec2,
  center: Vec2,
  chosen_scale: F32? = none,
  pub readonly overshoot: Vec2 = Vec2.zero(),
}

pub fn Lens.new() -> Lens { Lens { window: vec2(1280, 720), center: field.size / 2 } }

pub fn Lens.resize(edit self, window: Vec2) {
  @window = window.max(vec2(1, 1))
  @look_at(@center)
}

// Pixels to a unit of the field. The farthest view has just the whole field.
pub fn Lens.scale(self) -> F32 {
  fits = @window / field.size
  max(@chosen_scale else min(legible_scale, max(fits.x, fits.y)), min(fits.x, fits.y))
}

pub fn Lens.camera(self) -> Camera2d {
  size = @window / @scale()
  Camera2d { top_left: @center - size / 2, size }
}

pub fn Lens.to_window(self, place: Vec2) -> Vec2 { (place - @center) * @scale() + @window / 2 }

pub fn Lens.to_field(self, point: Vec2) -> Vec2 { (point - @window / 2) / @scale() + @center }

// What was under `from` in the window ends up under `to`, and `growth` times the size.
pub fn Lens.drag(edit self, from: Vec2, to: Vec2, growth: F32) {
  held = @to_field(from)
  @chosen_scale = min(@scale() * growth, closest_scale)
  @look_at(@center + held - @to_field(to))
  @overshoot = Vec2.zero()
}

// Where the keyboard uses a tool.
pub fn Lens.aim(self) -> Vec2 { @center + @overshoot }

// `step` is in pixels.
pub fn Lens.move_aim(edit self, step: Vec2) {
  @aim_at(field.keep_inside(@aim() + step / @scale(), 0))
}

// It closes in on the aim, and draws back from the middle.
pub fn Lens.zoom(edit self, growth: F32) {
  aim = @aim()
  @drag(@window / 2, @window / 2, growth)
  if growth > 1 { @aim_at(aim) }
}

fn Lens.aim_at(edit self, place: Vec2) {
  @look_at(place)
  @overshoot = place - @center
}

// Eases toward a place over about a second. It zooms in too, if it's far out.
pub fn Lens.glide_to(edit self, place: Vec2, seconds: F32) {
  progress = 1 - exp(-seconds * 3)
  @chosen_scale = mix(@scale(), max(@scale(), close_up_scale), progress)
  @look_at(@center.mix(place, progress))
  @overshoot = Vec2.zero()
}

// The view stops at the field's edges, or is centered if the whole of it fits.
fn Lens.look_at(edit self, place: Vec2) {
  half = (@window / @scale()).min(field.size) / 2
  @center = place.max(half).min(field.size - half)
}
