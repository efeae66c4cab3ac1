// The standings in the top bar, and the scoreboard beside each tournament.
import shading { Vec2, vec2 }
import ../report { Scoreboard, Standing }
import ./area { Area }
import ./framing { ring_room }
import ./stage
import ./watch

// Half of a scoreboard's size, in CSS pixels.
const half_board: Vec2 = vec2(84, 27)

pub view Standings() {
  <ul class="standings" aria-label="Colonies">
    for standing in stage.report.standings { <ColonyStanding standing={standing}/> }
  </ul>
  <div class="shares" aria-hidden="true">
    for standing in stage.report.standings {
      <div class="colony-{standing.colony.name}" style.flex-grow="{standing.percent_of_sand}"></div>
    }
  </div>
}

// Each figure has a place of its own, so that nothing moves as eggs and sleepers come and go.
view ColonyStanding(standing: Standing) {
  <li class="colony-{standing.colony.name}">
    <strong>"{standing.colony.title} {standing.percent_of_sand}%"</strong>
    <small>
      <span class="called">"{standing.called} of {standing.awake} called, "</span>
      <span class="awake">"{standing.awake} awake"</span>
      <span class="honey" class.danger={standing.honey == 0}>"{standing.honey} honey"</span>
    </small>
    if standing.eggs > 0 {
      <small class="eggs">{standing.eggs.with_noun("egg", "eggs")}</small>
    }
    if standing.asleep > 0 { <small class="asleep">"{standing.asleep} asleep"</small> }
  </li>
}

pub view Scoreboards() {
  for board in stage.report.scoreboards {
    point = point_for(board) else continue
    <div class="scoreboard" style.left="{point.x}px" style.top="{point.y}px">
      for score in board.scores {
        <p class="colony-{score.colony.name}">
          <strong>"{score.present} {score.colony.title}"</strong>
          " pass for {score.passes_for}"
          if score.is_bluffing { <mark>" Bluff!"</mark> }
        </p>
      }
    </div>
  }
}

// Where the middle of a board goes. It's kept inside the window for as long as its crowd is, but
// it's left out where it would be in the way.
fn point_for(board: Scoreboard) -> Vec2? {
  (crowd, window) = (stage.lens.to_window(board.crowd_at), stage.lens.window)
  if not (0 <= crowd.x <= window.x and 0 <= crowd.y <= window.y) { return none }
  wanted = stage.lens.to_window(board.at) + board.side * half_board
  point = wanted.max(half_board).min(window - half_board)
  area = Area { top_left: point - half_board, bottom_right: point + half_board }
  if is_in_the_way(area) { none } else { point }
}

// Whether a board would cover a followed ant or her rival, or be partly hidden by her card.
fn is_in_the_way(board: Area) -> Bool {
  ant = watch.followed else return false
  board.overlaps(stage.lens.to_window_area(ant.subject.area(ring_room)))
    or ant.card_area?.overlaps(board) == true
}
