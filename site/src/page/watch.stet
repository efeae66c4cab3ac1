// Following one ant, with a card that says what she's doing and what she believes.
import browser
import icons
import shading { Vec2, vec2 }
import ../life/growth { plenty }
import ../portrait { Opinion, Portrait, ant_near }
import ../world { World }
import ./area { Area }
import ./toolbar { IconButton }

// A tap picks an ant from this far away, in the field's units.
const reach: F32 = 4

pub var ant: Int? = none

// The view goes with her until the viewer drags it somewhere else.
pub var is_tracking = false

// Where she's drawn, and where her rival is. While she has none, that's her own place too.
pub var pair: (Vec2, Vec2)? = none

// Where her card is in the window. That goes by its words and the window's size, so it's measured.
pub var card_area: Area? = none

var tapped: Vec2? = none
var portrait: Portrait? = none
var card: HTMLElement? = none

pub fn pick_at(place: Vec2) { @tapped = place }

pub fn stop_tracking() { @is_tracking = false }

pub fn stop() {
  (@ant, @pair, @portrait, @is_tracking) = (none, none, none, false)
}

// The stage calls this on each frame.
pub fn keep_up_with(world: World, blend: F32) {
  if @tapped.take() is some(place) {
    @ant = ant_near(world, place, reach)
    @is_tracking = true
  }

  @portrait = @ant.map(id => Portrait.of(world, id))
  @pair = @ant.map(id => {
    rival = if world.roster.ants[id].duty is :displaying(other) { other } else { id }
    (world.bodies[id].place_at(blend), world.bodies[rival].place_at(blend))
  })

  @card_area = if @card is some(card) and card.is_connected { area_of(card) } else { none }
}

fn area_of(element: HTMLElement) -> Area {
  top_left = vec2(F32(element.offset_left), F32(element.offset_top))
  size = vec2(F32(element.offset_width), F32(element.offset_height))
  Area { top_left, bottom_right: top_left + size }
}

pub view AntCard() {
  shown = @portrait else return

  <aside
    class="ant-card colony-{shown.colony.name}"
    aria-label="The ant that you're following"
    on.mount={@card = element}
  >
    <header>
      <h2>"{shown.colony.title} worker"</h2>
      <IconButton label="Stop following" icon={icons.x} on.click={stop()}/>
    </header>
    <p class="activity">{shown.activity.words}</p>
    if shown.opinion is some(opinion) {
      <HeadCount opinion={opinion}/>
    } else if shown.activity == :asleep {
      <p class="muted">"Her colony wakes its sleepers when it has {plenty} honey."</p>
    } else {
      <p class="muted">"She'll have no idea of the enemy until she's called to a border."</p>
    }
  </aside>
}

view HeadCount(opinion: Opinion) {
  <dl>
    <dt>"Rivals met"</dt>
    <dd>"{opinion.encounters}"</dd>
    <dt>"This wait"</dt>
    <dd>"{opinion.waiting_seconds.to_fixed(1)} s"</dd>
    <dt>"Her usual wait"</dt>
    <dd>"{opinion.usual_seconds.to_fixed(1)} s"</dd>
    <dt>"So she guesses"</dt>
    <dd><strong>{in_words(opinion.odds)}</strong></dd>
    if opinion.true_odds is some(odds) {
      <dt>"In truth"</dt>
      <dd>{in_words(odds)}</dd>
    }
  </dl>
}

fn in_words(odds: Int) -> Text { "{(odds + 5) / 10} foes to 10 friends" }
