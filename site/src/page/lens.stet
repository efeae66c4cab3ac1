// Which part of the field the window shows.
import shading { Camera2d, Vec2, vec2 }
import ../ground/field

// `window` is in CSS pixels.
pub type Lens { window: Vec2 = vec2(1280, 720), center: Vec2 = field.size / 2 }

pub fn Lens.new() -> Lens { Lens {} }

pub fn Lens.resize(edit self, window: Vec2) { @window = window.max(vec2(1, 1)) }

// Pixels to a unit of the field.
fn Lens.scale(self) -> F32 { min(@window.x / field.size.x, @window.y / field.size.y) }

pub fn Lens.camera(self) -> Camera2d {
  size = @window / @scale()
  Camera2d { top_left: @center - size / 2, size }
}

pub fn Lens.to_window(self, place: Vec2) -> Vec2 { (place - @center) * @scale() + @window / 2 }

pub fn Lens.to_field(self, point: Vec2) -> Vec2 { (point - @window / 2) / @scale() + @center }
