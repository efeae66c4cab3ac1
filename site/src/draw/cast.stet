// Turns a world into lists of things to draw. `blend` is how far the moment is from the last tick
// to the next, which keeps the motion smooth on any screen.
import shading { saturate, smoothstep, srgb, vec2, white }
import ../ground/field
import ../life/body { Body, tick_seconds }
import ../life/contest
import ../life/growth { ticks_per_turn }
import ../rules/colony { Colony }
import ../rules/roster { ticks_to_hatch }
import ../rules/tally { even_wait }
import ../world { World }
import ./ants { Figure }
import ./eggs
import ./light { paint_of }
import ./limbs { Limb }
import ./marks { Mark }
import ./nectar
import ./nests { Nest }

pub fn nests_of(world: World) -> List<Nest> {
  Colony.all.map(colony => Nest { at: world.territory.nest(colony), paint: paint_of(colony) })
}

pub fn figures_of(world: World, blend: F32) -> List<Figure> {
  var figures = List<Figure>()
  for k, nest in nests_of(world) {
    nest.add_honeypots(edit figures, world.roster.stores.honey(Colony.all[k]))
  }

  for id, body in world.bodies {
    if body.is_below() { continue }
    ant = world.roster.ants[id]
    figures.push(Figure {
      at: body.place_at(blend),
      heading: body.heading,
      paint: if body.is_hidden { paint_of(ant.colony).faded() } else { paint_of(ant.colony) },
      quirk: F32(id),
      stride: body.stride,
      stilts: body.stilts,
      youth: youth_of(body, world.tick, blend),
      has_food: ant.has_food,
    })
  }

  figures
}

// A hatchling is small for this long, and fills out in the last second of it.
const childhood_seconds: F32 = 20

fn youth_of(body: Body, tick: Size, blend: F32) -> F32 {
  hatched_at = body.hatched_at else return 0
  saturate(childhood_seconds - (F32(tick - hatched_at) + blend) * tick_seconds)
}

// An egg's place goes by the turn that it was laid at, so it stays put as the others hatch.
pub fn eggs_of(world: World) -> List<Limb> {
  world.roster.eggs.map(
    egg => eggs.egg_at(
      world.territory.nest(egg.colony),
      egg.laid_at % ticks_to_hatch / ticks_per_turn,
    )
  )
}

pub fn drops_of(world: World, blend: F32) -> List<Limb> {
  var drops = List<Limb>()
  for id, pile in world.piles {
    seconds_old = (F32(world.tick - pile.dropped_at) + blend) * tick_seconds
    nectar.add_pile(edit drops, pile.at, world.roster.stores.left_in(id), seconds_old)
  }

  drops
}

// The dial of a waiting ant is full after this long.
const full_dial = 5 * even_wait
const ink = srgb(0x261b17)
const alarm_seconds: F32 = 1.2

pub fn marks_of(world: World, blend: F32, followed: Int?) -> List<Mark> {
  var marks = Colony.all.filter_map(colony => alarm_of(world, colony, blend))
  for id in 0..world.bodies.size {
    if mark_of(world, id, blend) is some(mark) { marks.push(mark) }
  }

  if followed is some(id) and not world.bodies[id].is_below() {
    at = world.bodies[id].place_at(blend)
    marks.push(Mark { kind: :spotlight, at, facing: vec2(1, 0), amount: 1, color: ink })
  }

  marks
}

fn alarm_of(world: World, colony: Colony, blend: F32) -> Mark? {
  amount =
    (F32(world.tick - try world.last_alarms[Int(colony)]) + blend) * tick_seconds / alarm_seconds
  if amount >= 1 { return none }
  Mark {
    kind: :alarm,
    at: world.territory.nest(colony),
    facing: vec2(1, 0),
    amount,
    color: paint_of(colony).bright,
  }
}

fn mark_of(world: World, id: Int, blend: F32) -> Mark? {
  (ant, body) = (world.roster.ants[id], world.bodies[id])
  if ant.duty is :displaying(rival) {
    return if id < rival { ring_of(world, id, rival, blend) } else { none }
  }

  paint = paint_of(ant.colony)
  mark = Mark {
    kind: :streak,
    at: body.place_at(blend),
    facing: body.heading,
    amount: 1,
    color: paint.bright,
  }

  match body.errand {
    :run_for_help(_) => mark
    :retreat(_) => Mark { ..mark, color: white }
    else => if contest.is_free(world, id) {
      Mark {
        ..mark,
        kind: :waiting,
        amount: F32(ant.tally.waiting) / F32(full_dial),
        color: paint.bright.mix(paint.deep, 0.4),
      }
    } else {
      none
    }
  }
}

// The ring appears as the two close in on each other.
fn ring_of(world: World, a: Int, b: Int, blend: F32) -> Mark? {
  (first, second) = (world.bodies[a].place_at(blend), world.bodies[b].place_at(blend))
  amount = smoothstep(4, 2.4, field.distance(first, second))
  if amount == 0 { return none }
  Mark {
    kind: :display,
    at: first.mix(second, 0.5),
    facing: field.toward(second, first),
    amount,
    color: paint_of(world.roster.ants[a].colony).bright,
    other_color: paint_of(world.roster.ants[b].colony).bright,
  }
}
