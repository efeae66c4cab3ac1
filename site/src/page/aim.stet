// Where the keyboard uses a tool. That's the middle of the window, so the arrow keys move the view,
// but the aim goes on alone where the view has to stop at the field's edge.
import shading { Vec2 }
import ../ground/field
import ./lens { Lens }

// `offset` is from the middle of the view, in the field's units.
pub type Aim { offset: Vec2 }

pub fn Aim.centered() -> Aim { Aim { offset: Vec2.zero() } }

pub fn Aim.is_centered(self) -> Bool { @offset == Vec2.zero() }

pub fn Aim.place(self, lens: Lens) -> Vec2 { lens.center + @offset }

// `step` is in pixels.
pub fn Aim.move(edit self, edit lens: Lens, step: Vec2) {
  @go_to(edit lens, field.keep_inside(@place(lens) + step / lens.scale(), 0))
}

// The view closes in on the aim, and draws back from the middle.
pub fn Aim.zoom(edit self, edit lens: Lens, growth: F32) {
  place = @place(lens)
  lens.drag(lens.window / 2, lens.window / 2, growth)
  if growth > 1 { @go_to(edit lens, place) } else { self = Aim.centered() }
}

fn Aim.go_to(edit self, edit lens: Lens, place: Vec2) {
  lens.look_at(place)
  @offset = place - lens.center
}
