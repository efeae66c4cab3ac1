// The viewer's tools, and the canvas that they're used on.
import browser
import icons
import shading { Vec2, vec2 }
import extra/gestures
import ../hand
import ./stage
import ./watch

pub table Tool | label: Str | hint: Str {
  food         | "Food"     | "Tap to drop nectar. Honey grows a colony and its crowds."
  stone        | "Stone"    | "Tap or drag to lay stones. Ants behind them go uncounted."
  lift         | "Lift"     | "Tap or drag over stones to take them away."
  follow       | "Follow"   | "Tap an ant at a border to see what she believes."
}

pub table icon_of(tool: Tool) -> icons.Drawing {
  :food   => icons.droplets
  :stone  => icons.mountain
  :lift   => icons.hand
  :follow => icons.eye
}

pub var tool = Tool.food

var pointers = gestures.Pointers.new()

// Fingers leave one at a time, and it's still a pinch until the last has gone.
var is_pinching = false

// The sand that a drag last touched. The view may move on, so this isn't kept as a point of the
// window.
var last_touched: Vec2 = Vec2.zero()

pub fn choose(chosen: Tool) { @tool = chosen }

fn place_under(x: F64, y: F64) -> Vec2 { stage.lens.to_field(vec2(F32(x), F32(y))) }

fn use_at(place: Vec2) {
  match @tool {
    :food => stage.touch(:drop_food(place))
    :stone => stage.touch(:place_stone(place))
    :lift => stage.touch(:lift_stone(place))
    :follow => watch.pick_at(place)
  }
}

fn press(event: PointerEvent) {
  @pointers.press(event)
  @is_pinching = @pointers.count() > 1
  @last_touched = place_under(event.x, event.y)
}

// Two fingers always move the view, and so does one unless it's laying or lifting stones. A quick
// drag covers a lot of ground between events, so the tool is used all along it.
fn drag(motion: gestures.Motion) {
  to = place_under(motion.x, motion.y)
  from = replace(edit @last_touched, to)
  if @is_pinching or @tool is not :stone | :lift { return stage.move_view(motion) }
  for place in hand.places_along(from, to) { use_at(place) }
}

pub view Sand() {
  <canvas
    class="tool-{@tool.name}"
    role="img"
    aria-label="A desert where four colonies of ants posture at their borders"
    tabindex="0"
    on.keydown.enter={use_at(stage.aim.place(stage.lens))}
    on.mount={stage.show_on(element)}
    on.pointerdown={if event.button == 0 { press(event) }}
    on.pointermove={if @pointers.move(event) is some(motion) { drag(motion) }}
    on.pointerup={if @pointers.lift(event) { use_at(place_under(event.x, event.y)) }}
    on.wheel.prevent={stage.move_view(gestures.wheel(event, always_zooms: true))}
    on.pointercancel={@pointers.cancel(event)}
  ></canvas>
  <Sights/>
}

// They show where Enter will use the tool.
view Sights() {
  point = stage.lens.to_window(stage.aim.place(stage.lens))

  <div
    class="sights"
    class.off-center={not stage.aim.is_centered()}
    style.left="{point.x}px"
    style.top="{point.y}px"
  ></div>
}
