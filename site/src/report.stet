// The figures that the page shows, which are the ones that no ant can know.
import shading { Vec2 }
import ./ground/field
import ./life/muster
import ./life/tournament { SideNumber, Tournament }
import ./rules/colony { Colony }
import ./world { World }

pub data Standing { key colony: Colony, called: Size, honey: Size, percent_of_sand: Int }

// How many of one colony are at a tournament, and how many the other side takes them for.
pub data Score { key colony: Colony, present: Size, passes_for: Int, is_bluffing: Bool }

// `at` is a place for the board that's beside the crowd, and `side` points from the crowd to it.
pub data Scoreboard { key id: Int, crowd_at: Vec2, at: Vec2, side: Vec2, scores: List<Score> }

pub data Report { standings: List<Standing> = [], scoreboards: List<Scoreboard> = [] }

pub fn Report.of(world: World) -> Report {
  held = world.territory.cells_held()
  standings = Colony.all.map(colony => Standing {
    colony,
    called: muster.called_in(world, colony),
    honey: world.roster.stores.honey(colony),
    percent_of_sand: (held[Int(colony)] * 100 + field.cell_count / 2) / field.cell_count,
  })

  var scoreboards = List<Scoreboard>()
  for id, tournament in world.tournaments { scoreboards.push(scoreboard_of(world, id, tournament)) }
  Report { standings, scoreboards: scoreboards.sorted_by(board => board.id) }
}

// The board stands on the border, at the end of the line that's away from the middle of the field.
fn scoreboard_of(world: World, id: Int, tournament: Tournament) -> Scoreboard {
  (first, second) = (
    world.territory.nest(tournament.sides[0].colony),
    world.territory.nest(tournament.sides[1].colony),
  )
  along = field.toward(first, second).perpendicular()
  side = if along.dot(tournament.began_at - field.size / 2) > 0 { along } else { along * -1 }
  Scoreboard {
    id,
    crowd_at: tournament.at,
    at: tournament.at + side * (tournament.radius() * 1.15),
    side,
    scores: [score_of(tournament, 0), score_of(tournament, 1)],
  }
}

fn score_of(tournament: Tournament, side: SideNumber) -> Score {
  Score {
    colony: tournament.sides[side].colony,
    present: tournament.sides[side].present,
    passes_for: tournament.passes_for(side),
    is_bluffing: tournament.is_bluffing(side),
  }
}
