// Who holds which sand. Each colony pulls on each cell, and the hardest pull holds it. A pull
// weakens with the walk from the nest, and is swayed by the tournaments that have been held nearby.
import shading { Vec2, Vec4, clamp, exp, smoothstep, vec4 }
import ../rules/colony { Colony, colony_count }
import ./field { Cell }
import ./route { Route }
import ./stones { Stones }

// No tournament sways the sand this near a nest, so no colony can be driven out.
pub const sanctuary: F32 = 9

// How far along the border a tournament's result is felt.
const reach: F32 = 48
const most_sway: F32 = 70

// A survey doesn't say how far behind a colony is, once it's this far.
const out_of_contention: F32 = 12

// `homes` has the route to each colony's nest, and `sway` has a number for each colony in each
// cell. `changes` goes up whenever a border may have moved.
pub type Territory {
  stones: Stones,
  homes: List<Route>,
  sway: List<F32>,
  pub readonly changes: Size = 0,
} where homes.size == colony_count and sway.size == colony_count * field.cell_count

pub fn Territory.new(nests: [Vec2; colony_count], stones: Stones) -> Territory {
  Territory {
    stones,
    homes: nests.map(nest => Route(nest, stones)),
    sway: List.filled(colony_count * field.cell_count, F32(0)),
  }
}

pub fn Territory.home(self, colony: Colony) -> read Route { @homes[Int(colony)] }

pub fn Territory.nest(self, colony: Colony) -> Vec2 { @homes[Int(colony)].goal }

pub fn Territory.reroute(edit self, stones: Stones) {
  @stones = stones
  @homes = @homes.map(home => Route(home.goal, stones))
  @changes += 1
}

// Every colony's pull on a cell, in the colonies' order. The sand under a stone goes with the sand
// beside it.
fn Territory.pulls(self, anywhere: Cell) -> Vec4 {
  cell = @stones.nearest_open(anywhere)
  walks = vec4(
    @homes[0].length_at(cell),
    @homes[1].length_at(cell),
    @homes[2].length_at(cell),
    @homes[3].length_at(cell),
  )
  first = cell * colony_count
  sway = vec4(@sway[first], @sway[first + 1], @sway[first + 2], @sway[first + 3])
  sway * smoothstep(sanctuary, sanctuary + 10, -greatest(walks * -1)) - walks
}

fn greatest(pulls: Vec4) -> F32 { max(max(pulls.x, pulls.y), max(pulls.z, pulls.w)) }

fn Territory.holder_of(self, cell: Cell) -> Colony {
  pulls = @pulls(cell)
  var holder = Colony.coral
  for colony in Colony.all {
    if pulls.component(Int(colony)) > pulls.component(Int(holder)) { holder = colony }
  }

  holder
}

pub fn Territory.holder_at(self, place: Vec2) -> Colony { @holder_of(field.cell_at(place)) }

// Roughly how far a place is beyond a colony's border. It's zero on the colony's own sand.
pub fn Territory.trespass(self, colony: Colony, place: Vec2) -> F32 {
  pulls = @pulls(field.cell_at(place))
  (greatest(pulls) - pulls.component(Int(colony))) / 2
}

// Bends the border between two colonies toward the goal of a route. The bend is measured along the
// route, so it doesn't reach through a wall.
pub fn Territory.bend_border(edit self, a: Colony, b: Colony, through: Route) {
  pulls = @pulls(field.cell_at(through.goal))
  shift = clamp((pulls.component(Int(b)) - pulls.component(Int(a))) * 0.2, -0.5, 0.5)
  for cell in 0..field.cell_count {
    away = through.length_at(cell) / reach
    if away >= 1 { continue }
    felt = shift * (1 - away * away).powi(4)
    @add_sway(cell, a, felt)
    @add_sway(cell, b, -felt)
  }

  @changes += 1
}

fn Territory.add_sway(edit self, cell: Cell, colony: Colony, amount: F32) {
  at = cell * colony_count + Int(colony)
  @sway[at] = clamp(@sway[at] + amount, -most_sway, most_sway)
}

// Old results are slowly forgotten, so a border that nobody contests creeps back to halfway.
pub fn Territory.forget(edit self, seconds: F32) {
  kept = exp(-seconds / 400)
  for edit sway in @sway { sway *= kept }
  @changes += 1
}

// How many cells each colony holds.
pub fn Territory.cells_held(self) -> [Int; colony_count] {
  var held = [0; colony_count]
  for cell in 0..field.cell_count { held[Int(@holder_of(cell))] += 1 }
  held
}

// For each cell, how far each colony's pull is behind the holder's. The holder has zero, and the
// others are negative. These blend smoothly between cells, so borders can be drawn as curves.
pub fn Territory.survey(self) -> List<Vec4> {
  List.filled_by(field.cell_count, cell => {
    pulls = @pulls(cell)
    pulls.map(pull => max(pull - greatest(pulls), -out_of_contention))
  })
}
