// Turns a world into lists of things to draw. `blend` is how far the moment is from the last tick
// to the next, which keeps the motion smooth on any screen.
import ../life/body { tick_seconds }
import ../rules/colony { Colony }
import ../world { World }
import ./ants { Figure }
import ./light { paint_of }
import ./limbs { Limb }
import ./nectar
import ./nests { Nest }

pub fn nests_of(world: World) -> List<Nest> {
  Colony.all.map(colony => Nest { at: world.territory.nest(colony), paint: paint_of(colony) })
}

pub fn figures_of(world: World, blend: F32) -> List<Figure> {
  var figures = List<Figure>()
  for k, nest in nests_of(world) {
    nest.add_honeypots(edit figures, world.roster.stores.honey(Colony.all[k]))
  }

  for id, body in world.bodies {
    ant = world.roster.ants[id]
    figures.push(Figure {
      at: body.before.mix(body.at, blend),
      heading: body.heading,
      paint: paint_of(ant.colony),
      quirk: F32(id),
      stride: body.stride,
      stilts: body.stilts,
      has_food: ant.has_food,
    })
  }

  figures
}

pub fn drops_of(world: World, blend: F32) -> List<Limb> {
  var drops = List<Limb>()
  for id, pile in world.piles {
    seconds_old = (F32(world.tick - pile.dropped_at) + blend) * tick_seconds
    nectar.add_pile(edit drops, pile.place(), world.roster.stores.left_in(id), seconds_old)
  }

  drops
}
