// Each desert opens with its quarrels already under way. Coral has the most ants, but has taken on
// all three rivals at once. In about one desert in seven, there's no place for Indigo's tournament.
import shading { Vec2 }
import ../ground/steps { end_of_step }
import ../rules/colony { Colony }
import ../world { World }
import ./conduct { is_orderly }
import ./muster
import ./tournament

pub fn set_the_scene(edit world: World) {
  claim is_orderly(old world, world)

  challenge(edit world, :teal, corals: 62, rivals: 18)
  challenge(edit world, :saffron, corals: 16, rivals: 40)
  challenge(edit world, :indigo, corals: 20, rivals: 36)
}

fn challenge(edit world: World, rival: Colony, corals: Size = 0, rivals: Size = 0) {
  claim is_orderly(old world, world)

  at = meeting_place(world, rival)
  id = tournament.open(edit world, :coral, rival, at) else return
  call_nearest(edit world, id, at, :coral, corals)
  call_nearest(edit world, id, at, rival, rivals)
}

// Where the shortest way from Coral's nest to a rival's leaves Coral's sand.
fn meeting_place(world: World, rival: Colony) -> Vec2 {
  var place = world.territory.nest(:coral)
  for _ in 0..400 {
    if world.territory.holder_at(place) != :coral { break }
    way = world.territory.home(rival).direction_from(place)
    place = end_of_step(place, place + way * 0.5, world.stones)
  }

  place
}

fn call_nearest(edit world: World, id: Int, at: Vec2, colony: Colony, count: Size) {
  var foragers = List<Int>()
  for ant_id, ant in world.roster.ants {
    if ant.colony == colony and ant.duty == :foraging { foragers.push(ant_id) }
  }

  foragers.sort_by(ant_id => (world.bodies[ant_id].at - at).length())
  foragers.truncate(count)
  for ant_id in foragers { _ = muster.call(edit world, ant_id, id) }
}
