// A rectangle of the window or of the field.
import shading { Vec2 }

pub data Area { top_left: Vec2, bottom_right: Vec2 }

// The square that reaches this far each way from a place.
pub fn Area.around(place: Vec2, reach: F32) -> Area {
  Area { top_left: place - reach, bottom_right: place + reach }
}

// The smallest that has both in it.
pub fn Area.joined_with(self, other: Area) -> Area {
  Area {
    top_left: @top_left.min(other.top_left),
    bottom_right: @bottom_right.max(other.bottom_right),
  }
}

pub fn Area.size(self) -> Vec2 { @bottom_right - @top_left }

pub fn Area.overlaps(self, other: Area) -> Bool {
  shared = @bottom_right.min(other.bottom_right) - @top_left.max(other.top_left)
  shared.x > 0 and shared.y > 0
}

// How many times its size it could be, and still fit in a frame.
pub fn Area.times_it_fits(self, frame: Area) -> F32 {
  times = frame.size() / @size()
  min(times.x, times.y)
}

// The shortest step that puts it inside a frame that it fits in.
pub fn Area.step_into(self, frame: Area) -> Vec2 {
  (frame.top_left - @top_left).max(Vec2.zero())
    + (frame.bottom_right - @bottom_right).min(Vec2.zero())
}
