// Opening the page in a test, and using it as a viewer would. Places are in the field's units, and
// take the window to be `open_desert`'s, with the whole desert in view.
import shading { Vec2 }
import test_tabs { BrowserTab, css, open_blank_tab, wait }

const bar_height = 52

pub fn pixel_of(place: Vec2) -> (F64, F64) { (F64(place.x) * 5, F64(place.y) * 5) }

// The first desert, paused, in a window that just fits it.
pub fn open_desert() -> BrowserTab {
  tab = open_blank_tab()
  load_paused(tab, 900, 500 + 2 * bar_height)
  let_pass(tab, 200ms)
  tab
}

// The same with a touch screen, which makes the buttons larger. Nothing has been drawn yet.
pub fn open_on_phone(width: Int, height: Int) -> BrowserTab {
  tab = open_blank_tab()
  tab.add_touch_screen()
  load_paused(tab, width, height)
  wait(500ms)
  tab
}

// Asking for less motion starts the page paused.
fn load_paused(tab: BrowserTab, width: Int, height: Int) {
  tab.add_gpu()
  tab.resize(width, height)
  tab.set_frame_rate(10)
  tab.set_reduced_motion(true)
  tab.set_gpu_drawing(false)
  tab.visit("/")
}

// The test's GPU is slow, so only the last frames of a wait are drawn.
pub fn let_pass(tab: BrowserTab, time: Duration) {
  tab.set_gpu_drawing(false)
  wait(time)
  tab.set_gpu_drawing(true)
  wait(200ms)
  tab.set_gpu_drawing(false)
}

// This is by the canvas's pixels, for when the view has moved.
pub fn point_at_pixel(tab: BrowserTab, pixel: Vec2) {
  tab.point_at(css("canvas"), F64(pixel.x), F64(pixel.y))
}

pub fn point_at(tab: BrowserTab, place: Vec2) {
  (x, y) = pixel_of(place)
  tab.point_at(css("canvas"), x, y)
}

pub fn tap(tab: BrowserTab, place: Vec2) {
  point_at(tab, place)
  tab.pointer_down()
  tab.pointer_up()
}

pub fn drag_pointer(tab: BrowserTab, from: Vec2, to: Vec2) {
  point_at(tab, from)
  tab.pointer_down()
  point_at(tab, to)
  tab.pointer_up()
}

pub fn finger_down(tab: BrowserTab, finger: Int, place: Vec2) {
  (x, y) = pixel_of(place)
  tab.finger_down(css("canvas"), x, y, finger: finger)
}

pub fn finger_move(tab: BrowserTab, finger: Int, place: Vec2) {
  (x, y) = pixel_of(place)
  tab.finger_move(css("canvas"), x, y, finger: finger)
}

// `tab.press` takes a plus sign for part of a chord, and does nothing.
pub fn press_plus(tab: BrowserTab) {
  tab.key_down("+")
  tab.key_up("+")
}

// Pauses a page that's playing, and draws it.
pub fn pause(tab: BrowserTab) {
  tab.press("p")
  let_pass(tab, 1s)
}
