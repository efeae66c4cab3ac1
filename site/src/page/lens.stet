// Which part of the field the window shows.
import shading { Camera2d, Vec2, clamp, exp, mix, vec2 }
import ../ground/field
import ./area { Area }

// The closest view has this many pixels to a unit of the field.
const closest_scale: F32 = 56
const close_up_scale: F32 = 20

// Ants are specks at less than this, so a small window begins with only part of the field.
const legible_scale: F32 = 5

// The ring around a followed ant reaches this far, and the view would like a little more room.
pub const ring: F32 = 3
const elbow_room: F32 = 4

// To keep her in sight, the view can move this many units a second. That's enough for a runner at
// fast forward, even while it's zooming in.
const top_speed: F32 = 200

// `window` is in CSS pixels. `chosen_scale` is none until the viewer zooms. The keyboard aims at
// the center, but goes on by `overshoot` where the view has to stop. To show a followed ant, the
// view itself can go `beyond` there.
pub type Lens {
  pub readonly window: Vec2,
  center: Vec2,
  chosen_scale: F32? = none,
  pub readonly overshoot: Vec2 = Vec2.zero(),
  beyond: Vec2 = Vec2.zero(),
}

pub fn Lens.new() -> Lens { Lens { window: vec2(1280, 720), center: field.size / 2 } }

pub fn Lens.resize(edit self, window: Vec2) {
  @window = window.max(vec2(1, 1))
  @look_at(@center)
}

// Pixels to a unit of the field. The farthest view has just the whole field.
pub fn Lens.scale(self) -> F32 {
  fits = @window / field.size
  max(@chosen_scale else min(legible_scale, max(fits.x, fits.y)), min(fits.x, fits.y))
}

pub fn Lens.camera(self) -> Camera2d {
  size = @window / @scale()
  Camera2d { top_left: @center - size / 2, size }
}

pub fn Lens.to_window(self, place: Vec2) -> Vec2 { (place - @center) * @scale() + @window / 2 }

pub fn Lens.to_window_area(self, part: Area) -> Area {
  Area { top_left: @to_window(part.top_left), bottom_right: @to_window(part.bottom_right) }
}

pub fn Lens.to_field(self, point: Vec2) -> Vec2 { (point - @window / 2) / @scale() + @center }

// What was under `from` in the window ends up under `to`, and `growth` times the size.
pub fn Lens.drag(edit self, from: Vec2, to: Vec2, growth: F32) {
  held = @to_field(from)
  @chosen_scale = min(@scale() * growth, closest_scale)
  @look_at(@center + held - @to_field(to))
  @overshoot = Vec2.zero()
}

// Where the keyboard uses a tool.
pub fn Lens.aim(self) -> Vec2 { @center + @overshoot }

// `step` is in pixels.
pub fn Lens.move_aim(edit self, step: Vec2) {
  @aim_at(field.keep_inside(@aim() + step / @scale(), 0))
}

// It closes in on the aim, and draws back from the middle.
pub fn Lens.zoom(edit self, growth: F32) {
  aim = @aim()
  @drag(@window / 2, @window / 2, growth)
  if growth > 1 { @aim_at(aim) }
}

fn Lens.aim_at(edit self, place: Vec2) {
  @look_at(place)
  @overshoot = place - @center
}

// Eases toward an ant over about a second, and zooms in if it's far out. She goes in the middle,
// unless that would leave her or her rival out of sight. Her `card` is at the window's bottom left.
pub fn Lens.glide_to(edit self, ant: Vec2, rival: Vec2, card: Area, seconds: F32) {
  above = Area { top_left: Vec2.zero(), bottom_right: vec2(@window.x, card.top_left.y) }
  beside = Area {
    top_left: vec2(card.bottom_right.x, 0),
    bottom_right: vec2(@window.x, card.bottom_right.y),
  }

  pair = Area.around(ant, rival, elbow_room)
  fitting_scale = max(pair.times_it_fits(above), pair.times_it_fits(beside))
  var goal = Lens {
    window: @window,
    center: ant,
    chosen_scale: min(max(@scale(), close_up_scale), fitting_scale),
  }

  goal.look_at(ant)
  goal.center += goal.step_to_show(pair, [above, beside])

  progress = eased(seconds)
  @chosen_scale = mix(@scale(), goal.scale(), progress)
  @center = @center.mix(goal.center, progress)

  // Easing alone would trail so far behind a runner that she'd be lost.
  step = @step_to_show(Area.around(ant, ant, ring), [above, beside])
  @center += step.normalize_or_zero() * min(step.length(), top_speed * seconds)
  (@beyond, @overshoot) = (@center - @stop_for(@center), Vec2.zero())
}

// How much of the way a glide goes in this time.
fn eased(seconds: F32) -> F32 { 1 - exp(-seconds * 3) }

// The view's shortest step that shows a part of the field in one of the window's openings, if any
// has room for it.
fn Lens.step_to_show(self, part: Area, openings: [Area]) -> Vec2 {
  steps = openings
    .filter(opening => part.times_it_fits(opening) >= @scale())
    .map(opening => @to_window_area(part).step_into(opening) / -@scale())
  steps.min_by(step => step.length()) else Vec2.zero()
}

// Once it isn't following, the view eases back within the field's edges.
pub fn Lens.glide_back(edit self, seconds: F32) {
  step = @beyond * eased(seconds)
  (@center, @beyond) = (@center - step, @beyond - step)
}

fn Lens.look_at(edit self, place: Vec2) { @center = @stop_for(place - @beyond) + @beyond }

// The view stops at the field's edges, or is centered if the whole of it fits.
fn Lens.stop_for(self, place: Vec2) -> Vec2 {
  half = (@window / @scale()).min(field.size) / 2
  place.max(half).min(field.size - half)
}
