// Following one ant, with a card that says what she's doing and what she believes.
import browser
import icons
import shading { Vec2, vec2 }
import ../life/growth { plenty }
import ../portrait { Opinion, Portrait, ant_near }
import ../world { World }
import ./area { Area }
import ./framing { Subject }
import ./toolbar { IconButton }

// A tap picks an ant from this far away, in the field's units.
const reach: F32 = 4

// The view goes with her while she `is_tracked`, which is until the viewer moves it elsewhere.
// `card_area` is where her card is in the window, once that has been drawn.
pub data Followed {
  id: Int,
  is_tracked: Bool,
  portrait: Portrait,
  subject: Subject,
  card_area: Area?,
}

pub var followed: Followed? = none

// A tap waits for the next frame, since only the stage has the world.
var waiting_tap: Vec2? = none

// The card's size goes by its words and by the window's, so it's measured.
var card: HTMLElement? = none

pub fn pick_at(place: Vec2) { @waiting_tap = place }

pub fn stop_tracking() {
  if edit @followed is some(ant) { ant.is_tracked = false }
}

pub fn stop() { @followed = none }

// The stage calls this on each frame.
pub fn keep_up_with(world: World, blend: F32) {
  if @waiting_tap.take() is some(place) {
    @followed = ant_near(world, place, reach).map(id => look_up(world, id, blend))
  } else if @followed is some(ant) {
    @followed = look_up(world, ant.id, blend, is_tracked: ant.is_tracked)
  }
}

fn look_up(world: World, id: Int, blend: F32, is_tracked: Bool = true) -> Followed {
  var subject = Subject { at: world.bodies[id].place_at(blend) }
  if world.roster.ants[id].duty is :displaying(rival) {
    subject.rival_at = world.bodies[rival].place_at(blend)
  }

  card_area = if @card is some(card) and card.is_connected { area_of(card) } else { none }
  Followed { id, is_tracked, portrait: Portrait.of(world, id), subject, card_area }
}

fn area_of(element: HTMLElement) -> Area {
  top_left = vec2(F32(element.offset_left), F32(element.offset_top))
  size = vec2(F32(element.offset_width), F32(element.offset_height))
  Area { top_left, bottom_right: top_left + size }
}

pub view AntCard() {
  // The card is drawn again when its words change, and not whenever she moves.
  live portrait = @followed?.portrait
  shown = @portrait else return

  <aside
    class="ant-card colony-{shown.colony.name}"
    aria-label="The ant that you're following"
    on.mount={@card = element}
  >
    <header>
      <h2>"{shown.colony.title} worker"</h2>
      <IconButton label="Stop following" icon={icons.x} on.click={stop()}/>
    </header>
    <p class="activity">{shown.activity.words}</p>
    if shown.opinion is some(opinion) {
      <HeadCount opinion={opinion}/>
    } else if shown.activity == :asleep {
      <p class="muted">"Her colony wakes its sleepers when it has {plenty} honey."</p>
    } else {
      <p class="muted">"She'll have no idea of the enemy until she's called to a border."</p>
    }
  </aside>
}

view HeadCount(opinion: Opinion) {
  <dl>
    <dt>"Rivals met"</dt>
    <dd>"{opinion.encounters}"</dd>
    <dt>"This wait"</dt>
    <dd>"{opinion.waiting_seconds.to_fixed(1)} s"</dd>
    <dt>"Her usual wait"</dt>
    <dd>"{opinion.usual_seconds.to_fixed(1)} s"</dd>
    <dt>"So she guesses"</dt>
    <dd><strong>{in_words(opinion.odds)}</strong></dd>
    if opinion.true_odds is some(odds) {
      <dt>"In truth"</dt>
      <dd>{in_words(odds)}</dd>
    }
  </dl>
}

fn in_words(odds: Int) -> Text { "{(odds + 5) / 10} foes to 10 friends" }
