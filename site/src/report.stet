// The figures that the page shows, which are the ones that no ant can know.
import shading { Vec2 }
import ./ground/field
import ./life/tournament { SideNumber, Tournament }
import ./rules/colony { Colony }
import ./world { World }

pub data Standing {
  key colony: Colony,
  called: Size,
  awake: Size,
  asleep: Size,
  eggs: Size,
  honey: Size,
  percent_of_sand: Int,
}

// How many of one colony are at a tournament, and how many the other side takes them for.
pub data Score { key colony: Colony, present: Size, passes_for: Int, is_bluffing: Bool }

// `at` is a place for the board that's beside the crowd, and `side` points from the crowd to it.
pub data Scoreboard { key id: Int, crowd_at: Vec2, at: Vec2, side: Vec2, scores: List<Score> }

pub data Report { standings: List<Standing> = [], scoreboards: List<Scoreboard> = [] }

pub fn Report.of(world: World) -> Report {
  held = world.territory.cells_held()
  standings = Colony.all.map(colony => Standing {
    colony,
    called: world.roster.called_in(colony),
    awake: world.roster.awake_in(colony),
    asleep: world.roster.ants_in(colony) - world.roster.awake_in(colony),
    eggs: world.roster.eggs_in(colony),
    honey: world.roster.stores.honey(colony),
    percent_of_sand: (held[Int(colony)] * 100 + field.cell_count / 2) / field.cell_count,
  })

  var scoreboards = List<Scoreboard>()
  for id, tournament in world.tournaments { scoreboards.push(scoreboard_of(world, id, tournament)) }
  Report { standings, scoreboards: scoreboards.sorted_by(board => board.id) }
}

// A board that's this far from every other tournament covers none of their ants.
const elbow_room: F32 = 25

// The board stands on the border, at the end of the line that's clear of other crowds. If both ends
// are, it takes the one that's away from the middle of the field.
fn side_for_board(world: World, id: Int, tournament: Tournament) -> Vec2 {
  nests = tournament.sides.map(side => world.territory.nest(side.colony))
  along = field.toward(nests[0], nests[1]).perpendicular()
  outward = if along.dot(tournament.began_at - field.size / 2) > 0 { along } else { along * -1 }

  // Judging by where the tournaments began keeps a board from jumping about as they move.
  step = outward * elbow_room
  has_room_outward =
    room_at(world, id, tournament.began_at + step) >= room_at(world, id, tournament.began_at - step)
  if has_room_outward { outward } else { outward * -1 }
}

fn room_at(world: World, id: Int, place: Vec2) -> F32 {
  var room = elbow_room
  for other_id, other in world.tournaments {
    if other_id != id { room = min(room, field.distance(other.began_at, place)) }
  }

  room
}

fn scoreboard_of(world: World, id: Int, tournament: Tournament) -> Scoreboard {
  side = side_for_board(world, id, tournament)
  Scoreboard {
    id,
    crowd_at: tournament.at,
    at: tournament.at + side * (tournament.radius() * 1.15),
    side,
    scores: [score_of(tournament, 0), score_of(tournament, 1)],
  }
}

fn score_of(tournament: Tournament, side: SideNumber) -> Score {
  Score {
    colony: tournament.sides[side].colony,
    present: tournament.sides[side].present,
    passes_for: tournament.passes_for(side),
    is_bluffing: tournament.is_bluffing(side),
  }
}
