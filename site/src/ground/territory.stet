// Who holds which sand. Each colony pulls on each cell, and the hardest pull holds it. A pull
// weakens with the walk from the nest, and is swayed by the tournaments that have been held nearby.
// The walks are remembered, and only creep toward today's, so moving a stone changes no pull.
import shading { Vec2, Vec4, clamp, exp, smoothstep, vec4 }
import ../rules/colony { Colony, colony_count }
import ./field { Cell }
import ./route { Route, arrival, longest_walk }
import ./stones { Stones }

// No tournament sways the sand this near a nest, so no colony can be driven out.
pub const sanctuary: F32 = 9

// How far along the border a tournament's result is felt.
const reach: F32 = 48
const most_sway: F32 = 70

// A survey doesn't say how far behind a colony is, once it's this far.
const out_of_contention: F32 = 12

// No walk counts as more than this much longer than the shortest. That's more than any sway makes
// up for, and it keeps the creep slow however long a detour is.
const longest_detour: F32 = 2 * most_sway + 30

// `homes` has today's route to each colony's nest. Each cell has the `walks` that it remembers, a
// `sway` for each colony, and an `exposure`, which is how much of that it feels. `changes` goes up
// whenever a border may have moved.
pub type Territory {
  stones: Stones,
  pub readonly homes: List<Route>,
  walks: List<Vec4>,
  sway: List<F32>,
  exposure: List<F32>,
  pub readonly changes: Size = 0,
}
  where homes.size == colony_count
    and sway.size == colony_count * field.cell_count
    and walks.size == field.cell_count
    and exposure.size == field.cell_count

pub fn Territory.new(nests: [Vec2; colony_count], stones: Stones) -> Territory {
  homes = nests.map(nest => Route(nest, stones))
  walks = List.filled_by(field.cell_count, cell => walks_to(cell, homes, stones))
  Territory {
    stones,
    homes,
    sway: List.filled(colony_count * field.cell_count, F32(0)),
    exposure: walks.map(lengths => smoothstep(sanctuary, sanctuary + 10, least(lengths))),
    walks,
  }
}

// Every colony's walk to a cell. The sand under a stone goes with the sand beside it.
fn walks_to(anywhere: Cell, homes: [Route], stones: Stones) -> Vec4 {
  cell = stones.nearest_open(anywhere)
  walks = vec4(
    homes[0].length_at(cell),
    homes[1].length_at(cell),
    homes[2].length_at(cell),
    homes[3].length_at(cell),
  )
  walks.map(walk => min(walk, least(walks) + longest_detour))
}

pub fn Territory.home(self, colony: Colony) -> read Route { @homes[Int(colony)] }

pub fn Territory.nest(self, colony: Colony) -> Vec2 { @homes[Int(colony)].goal }

// Whether there's a way between a place and a colony's nest, around today's stones.
pub fn Territory.can_reach(self, colony: Colony, place: Vec2) -> Bool {
  @home(colony).is_open_from(place, @stones)
}

pub fn Territory.reroute(edit self, stones: Stones) {
  @stones = stones
  @homes = @homes.map(home => Route(home.goal, stones))
}

// Every colony's pull on a cell, in the colonies' order.
fn Territory.pulls(self, cell: Cell) -> Vec4 {
  first = cell * colony_count
  sway = vec4(@sway[first], @sway[first + 1], @sway[first + 2], @sway[first + 3])
  sway * @exposure[cell] - @walks[cell]
}

// How far each colony's pull on a cell is behind the holder's.
fn Territory.lags(self, cell: Cell) -> Vec4 {
  pulls = @pulls(cell)
  pulls.map(pull => greatest(pulls) - pull)
}

fn greatest(pulls: Vec4) -> F32 { max(max(pulls.x, pulls.y), max(pulls.z, pulls.w)) }

fn least(walks: Vec4) -> F32 { -greatest(walks * -1) }

fn Territory.holder_of(self, cell: Cell) -> Colony {
  pulls = @pulls(cell)
  var holder = Colony.coral
  for colony in Colony.all {
    if pulls.component(Int(colony)) > pulls.component(Int(holder)) { holder = colony }
  }

  holder
}

pub fn Territory.holder_at(self, place: Vec2) -> Colony { @holder_of(field.cell_at(place)) }

// Roughly how far a place is beyond a colony's border. It's zero on the colony's own sand.
pub fn Territory.trespass(self, colony: Colony, place: Vec2) -> F32 {
  @lags(field.cell_at(place)).component(Int(colony)) / 2
}

// How much harder one colony pulls on a place than another. It's zero on their border.
pub fn Territory.lead(self, a: Colony, b: Colony, place: Vec2) -> F32 {
  pulls = @pulls(field.cell_at(place))
  pulls.component(Int(a)) - pulls.component(Int(b))
}

// Whether a step leads toward a nest around today's stones, but away from it as the sand remembers.
pub fn Territory.is_detour(self, colony: Colony, from: Vec2, to: Vec2) -> Bool {
  (start, end) = (field.cell_at(from), field.cell_at(to))
  today = walks_to(end, @homes, @stones) - walks_to(start, @homes, @stones)
  today.component(Int(colony)) < 0 < (@walks[end] - @walks[start]).component(Int(colony))
}

// Bends the border between two colonies, until the first has this `lead` at the goal of a route.
// The bend is measured along the route, so it doesn't reach through a wall.
pub fn Territory.bend_border(edit self, a: Colony, b: Colony, through: Route, lead: F32 = 0) {
  shift = clamp((lead - @lead(a, b, through.goal)) * 0.2, -0.5, 0.5)
  for cell in 0..field.cell_count {
    away = through.length_at(@stones.nearest_open(cell)) / reach
    if away >= 1 { continue }
    felt = shift * (1 - away * away).powi(4)
    @add_sway(cell, a, felt)
    @add_sway(cell, b, -felt)
  }

  @changes += 1
}

fn Territory.add_sway(edit self, cell: Cell, colony: Colony, amount: F32) {
  at = cell * colony_count + Int(colony)
  @sway[at] = clamp(@sway[at] + amount, -most_sway, most_sway)
}

// Old results and old walks are slowly forgotten, so a border that nobody contests creeps to
// halfway, by the walk around today's stones. Both fade at one rate, so sand only ever passes to a
// colony that's nearer to it. Sand that nobody can reach stays as it is.
pub fn Territory.forget(edit self, seconds: F32) {
  kept = exp(-seconds / 400)
  for cell in 0..field.cell_count {
    today = walks_to(cell, @homes, @stones)
    if least(today) >= longest_walk { continue }
    @walks[cell] = today + (@walks[cell] - today) * kept
    for k in 0..colony_count { @sway[cell * colony_count + k] *= kept }
    if @walks[cell] != today { @level(cell, today) }
  }

  @changes += 1
}

// A wall that has stood for a while leaves a steep step in the pulls when it's lifted, and rivals
// would find no border to meet at. So a walk that's longer than today's is shortened, until its
// colony is no farther behind than the way to its own sand. That can't put it ahead.
fn Territory.level(edit self, cell: Cell, today: Vec4) {
  [left, right, above, below] = field.neighbors(cell)
  (across, down) = (@lags(left).min(@lags(right)), @lags(above).min(@lags(below)))
  step = 2 * field.cell_size
  fair = vec4(
    arrival(across.x, down.x, step),
    arrival(across.y, down.y, step),
    arrival(across.z, down.z, step),
    arrival(across.w, down.w, step),
  )
  @walks[cell] -= (@lags(cell) - fair).min(@walks[cell] - today).max(Vec4.zero())
}

// How many cells each colony holds.
pub fn Territory.cells_held(self) -> [Int; colony_count] {
  var held = [0; colony_count]
  for cell in 0..field.cell_count { held[Int(@holder_of(cell))] += 1 }
  held
}

// For each cell, how far each colony's pull is behind the holder's. The holder has zero, and the
// others are negative. These blend smoothly between cells, so borders can be drawn as curves.
pub fn Territory.survey(self) -> List<Vec4> {
  List.filled_by(field.cell_count, cell => {
    pulls = @pulls(cell)
    pulls.map(pull => max(pull - greatest(pulls), -out_of_contention))
  })
}
