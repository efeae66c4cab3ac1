// The running show: it owns the world, steps it, passes the viewer's touches to it and draws it.
import browser
import gpu
import graphics
import shading { Vec2, vec2 }
import extra/gestures
import widgets/dialog
import widgets/toasts
import ../draw/painter { Painter }
import ../hand { Refusal, Touch }
import ../report { Report }
import ../rules/tally { ticks_per_second }
import ../world { World }
import ./aim { Aim }
import ./framing
import ./lens { Lens }
import ./watch

pub const first_seed = 8
const fast_forward = 4.0

// Figures that changed on every frame couldn't be read. This is in milliseconds.
const report_interval = 300.0

// A slow machine falls behind, in place of taking ever longer over each frame.
const most_ticks_a_frame = 8.0

pub var has_gpu: Bool? = none
pub var is_ready = false
pub var is_paused = Window.matches_media("(prefers-reduced-motion: reduce)")
pub var is_fast = false
pub var lens = Lens()
pub var aim = Aim.centered()
pub var report = Report {}

var screen: HTMLCanvasElement? = none
var seed: u32 = first_seed
var gpus_found = 0
var touches: List<Touch> = []
var has_moved_stones = false
var on_notice = Set<Refusal>()

pub fn show_on(canvas: HTMLCanvasElement) { @screen = canvas }

pub fn toggle_pause() { @is_paused = not @is_paused }

pub fn toggle_speed() { @is_fast = not @is_fast }

// One slip of a finger shouldn't discard a wall, even one that's still waiting for a frame.
pub action start_new_desert() {
  skip if running

  if @has_moved_stones or @touches.any(touch => touch is :place_stone(_) | :lift_stone(_)) {
    has_agreed = await dialog.confirm(
      "Start a new desert?",
      detail: "This one will be lost, with the stones that you've laid or lifted.",
      accept: "Start a new one",
      decline: "Keep this one",
      is_destructive: true,
    )
    if not has_agreed { return }
  }

  watch.stop()
  (@seed, @lens, @aim, @touches) = (u32(Random.below(1 << 32)), Lens(), Aim.centered(), [])
}

pub fn move_view(motion: gestures.Motion) {
  watch.stop_tracking()
  to = vec2(F32(motion.x), F32(motion.y))
  @lens.drag(to - vec2(F32(motion.dx), F32(motion.dy)), to, F32(motion.scale))
  @aim = Aim.centered()
}

pub fn move_aim(step: Vec2) {
  watch.stop_tracking()
  @aim.move(edit @lens, step)
}

pub fn zoom(growth: F32) {
  if growth < 1 { watch.stop_tracking() }
  @aim.zoom(edit @lens, growth)
}

pub fn show_whole_desert() {
  watch.stop_tracking()
  @lens.show_whole_field()
  @aim = Aim.centered()
}

pub fn touch(touch: Touch) {
  if @is_ready { @touches.push(touch) }
}

// A browser may take its GPU away, as after a long sleep, and then have none for a while.
task find_gpu {
  loop {
    @has_gpu = await gpu.start()
    if @has_gpu == true {
      @gpus_found += 1
      await gpu.lost()
      @has_gpu = none
    }

    await sleep(2s)
  }
}

// The world outlasts any one GPU, and stands still while there's none.
task play {
  run while @gpus_found > 0 and @screen is some(canvas)
  restart on @seed

  // A world takes a moment to make, so the page first gets a frame in which to say so.
  (@is_ready, @has_moved_stones, @report) = (false, false, Report {})
  await sleep(30ms)
  var world = World.under_way(@seed)
  @is_ready = true

  loop {
    if @has_gpu == true { await play_on_this_gpu(edit world, canvas) }
    await sleep(100ms)
  }
}

fn play_on_this_gpu(edit world: World, canvas: HTMLCanvasElement) {
  proved require world.is_in_order()
  claim world.is_in_order()

  this_gpu = @gpus_found
  var painter = Painter(), last_frame: F64? = none, ticks_due = 0.0, report_due = 0.0
  loop {
    // This is what carries the world's claims from one frame to the next.
    invariant world.is_in_order()

    now = await Window.next_frame()
    if @has_gpu != true or @gpus_found != this_gpu { return }

    seconds = (now - (last_frame else now)) / 1000.0
    last_frame = now
    ticks_due = min(ticks_due + seconds * speed() * ticks_per_second, most_ticks_a_frame)
    for touch in replace(edit @touches, []) {
      stones_before = world.stones.all.size
      if hand.apply(edit world, touch) is some(refusal) { explain(refusal) }
      if world.stones.all.size != stones_before { @has_moved_stones = true }
    }

    while ticks_due >= 1.0 {
      world.step()
      ticks_due -= 1.0
    }

    if now >= report_due {
      @report = Report.of(world)
      report_due = now + report_interval
    }

    watch.keep_up_with(world, F32(ticks_due))
    move_lens(canvas, F32(seconds))
    painter.draw(canvas, world, F32(ticks_due), watch.followed?.id, @lens.camera())
  }
}

fn move_lens(canvas: HTMLCanvasElement, seconds: F32) {
  graphics.resize_to_display(canvas)
  @lens.resize(vec2(F32(canvas.client_width), F32(canvas.client_height)))
  if watch.followed is some(ant) and ant.is_tracked and ant.card_area is some(card) {
    framing.keep_in_sight(edit @lens, ant.subject, card, seconds)
    @aim = Aim.centered()
  } else {
    @lens.glide_back(seconds)
  }
}

fn speed() -> F64 {
  if @is_paused { 0.0 } else if @is_fast { fast_forward } else { 1.0 }
}

// A drag can be refused many times over, and one notice for each reason is enough.
action explain(refusal: Refusal) {
  overlap if running

  if not @on_notice.add(refusal) { return }
  toasts.show(refusal.message, duration: 3s)
  await sleep(3s)
  _ = @on_notice.swap_remove(refusal)
}
