// Keeping a followed ant and her rival in sight, and clear of her card.
import shading { Vec2, vec2 }
import ../draw/marks { spotlight_radius }
import ./area { Area }
import ./lens { Lens }

// The view zooms in to this many pixels to a unit, if it's farther out.
const close_up_scale: F32 = 20

// Her ring needs this much room, and the view would like a little more.
pub const ring_room: F32 = spotlight_radius + 0.3
const elbow_room: F32 = ring_room + 1

// To keep her in sight, the view can move this many units a second. That's enough for a runner at
// fast forward, even while it's zooming in.
const top_speed: F32 = 200

// Where she's drawn, and where her rival is while she's displaying.
pub data Subject { at: Vec2, rival_at: Vec2? = none }

// The part of the field that has her and any rival, with this much room around them.
pub fn Subject.area(self, room: F32) -> Area {
  own = Area.around(@at, room)
  if @rival_at is some(place) { own.joined_with(Area.around(place, room)) } else { own }
}

// Moves the view on by one frame. Her `card` is at the window's bottom left.
pub fn keep_in_sight(edit lens: Lens, subject: Subject, card: Area, seconds: F32) {
  openings = openings_around(card, lens.window)
  lens.glide_to(best_view(lens, subject, openings), seconds)
  chase(edit lens, subject.at, openings, seconds)
}

// The parts of the window that are above the card and beside it.
fn openings_around(card: Area, window: Vec2) -> [Area; 2] {
  [
    Area { top_left: Vec2.zero(), bottom_right: vec2(window.x, card.top_left.y) },
    Area {
      top_left: vec2(card.bottom_right.x, 0),
      bottom_right: vec2(window.x, card.bottom_right.y),
    },
  ]
}

// It's a close-up with her in the middle, unless that would leave her or her rival out of sight.
fn best_view(lens: Lens, subject: Subject, openings: [Area; 2]) -> Lens {
  area = subject.area(elbow_room)
  fitting_scale = max(area.times_it_fits(openings[0]), area.times_it_fits(openings[1]))
  var best = lens.view_of(subject.at, min(max(lens.scale(), close_up_scale), fitting_scale))
  best.push(step_to_show(best, area, openings))
  best
}

// A glide alone would trail so far behind a runner that she'd be lost.
fn chase(edit lens: Lens, ant: Vec2, openings: [Area], seconds: F32) {
  step = step_to_show(lens, Area.around(ant, ring_room), openings)
  lens.push(step.normalize_or_zero() * min(step.length(), top_speed * seconds))
}

// The view's shortest step that shows a part of the field in one of the openings, if any has room
// for it.
fn step_to_show(lens: Lens, part: Area, openings: [Area]) -> Vec2 {
  steps = openings
    .filter(opening => part.times_it_fits(opening) >= lens.scale())
    .map(opening => lens.to_window_area(part).step_into(opening) / -lens.scale())
  steps.min_by(step => step.length()) else Vec2.zero()
}
