// Which part of the field the window shows.
import shading { Camera2d, Vec2, exp, mix, vec2 }
import ../ground/field
import ./area { Area }

// The closest view has this many pixels to a unit of the field.
const closest_scale: F32 = 56

// Ants are specks at less than this, so a small window begins with only part of the field.
const legible_scale: F32 = 5

// The first two follow the window's size. A `chosen` scale is in pixels to a unit.
type Zoom = opening | whole_field | chosen(F32)

// `window` is in CSS pixels. The view stops at the field's edges, except that a `push` can take it
// `past_edge`, until it glides back.
pub type Lens {
  pub readonly window: Vec2,
  pub readonly center: Vec2,
  zoom: Zoom = :opening,
  past_edge: Vec2 = Vec2.zero(),
}

pub fn Lens.new() -> Lens { Lens { window: vec2(1280, 720), center: field.size / 2 } }

pub fn Lens.resize(edit self, window: Vec2) {
  @window = window.max(vec2(1, 1))
  @look_at(@center)
}

// Pixels to a unit of the field. The farthest view has just the whole field.
pub fn Lens.scale(self) -> F32 {
  fits = @window / field.size
  farthest = min(fits.x, fits.y)
  match @zoom {
    :opening => max(min(legible_scale, max(fits.x, fits.y)), farthest)
    :whole_field => farthest
    :chosen(scale) => max(scale, farthest)
  }
}

pub fn Lens.camera(self) -> Camera2d {
  size = @window / @scale()
  Camera2d { top_left: @center - size / 2, size }
}

pub fn Lens.to_window(self, place: Vec2) -> Vec2 { (place - @center) * @scale() + @window / 2 }

pub fn Lens.to_window_area(self, part: Area) -> Area {
  Area { top_left: @to_window(part.top_left), bottom_right: @to_window(part.bottom_right) }
}

pub fn Lens.to_field(self, point: Vec2) -> Vec2 { (point - @window / 2) / @scale() + @center }

// What was under `from` in the window ends up under `to`, and `growth` times the size.
pub fn Lens.drag(edit self, from: Vec2, to: Vec2, growth: F32) {
  held = @to_field(from)
  @zoom = :chosen(min(@scale() * growth, closest_scale))
  @look_at(@center + held - @to_field(to))
}

pub fn Lens.show_whole_field(edit self) {
  @zoom = :whole_field
  @look_at(@center)
}

// Brings a place as near to the middle as the field's edges allow.
pub fn Lens.look_at(edit self, place: Vec2) { @center = @stop_for(place - @past_edge) + @past_edge }

// Another view in the same window, which looks at a place.
pub fn Lens.view_of(self, place: Vec2, scale: F32) -> Lens {
  var other = Lens { window: @window, center: place, zoom: :chosen(scale) }
  other.look_at(place)
  other
}

// Moves the view by a step of the field, whatever edge that takes it past.
pub fn Lens.push(edit self, step: Vec2) { @put_center(@center + step) }

// Goes part of the way to another view, so as to get there in about a second.
pub fn Lens.glide_to(edit self, goal: Lens, seconds: F32) {
  @zoom = :chosen(mix(@scale(), goal.scale(), eased(seconds)))
  @put_center(@center.mix(goal.center, eased(seconds)))
}

// Goes part of the way back within the field's edges.
pub fn Lens.glide_back(edit self, seconds: F32) {
  step = @past_edge * eased(seconds)
  (@center, @past_edge) = (@center - step, @past_edge - step)
}

// How much of the way a glide goes in this time.
fn eased(seconds: F32) -> F32 { 1 - exp(-seconds * 3) }

fn Lens.put_center(edit self, place: Vec2) {
  (@center, @past_edge) = (place, place - @stop_for(place))
}

// The view stops at the field's edges, or is centered if the whole of it fits.
fn Lens.stop_for(self, place: Vec2) -> Vec2 {
  half = (@window / @scale()).min(field.size) / 2
  place.max(half).min(field.size - half)
}
