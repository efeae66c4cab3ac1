// A new desert has a past. Its borders are swept across the sand a few times, with no ants, so that
// there are bands to see from the start.
import random { Rng }
import shading { Vec2 }
import ../rules/colony { Colony }
import ./chance { anywhere, between }
import ./field
import ./history { History }
import ./route { Route }
import ./shoves { open_sand_near }
import ./stones { Stones }
import ./territory { Territory }

const most_campaigns = 5
const surveys = 14

// A campaign pushes one stretch of border from `start` to `end`.
data Campaign { winner: Colony, loser: Colony, start: Vec2, end: Vec2 }

pub fn invent(edit territory: Territory, stones: Stones, edit rng: Rng) -> History {
  campaigns = plan(territory, stones, edit rng)
  for _ in 0..8 { push_to(edit territory, stones, campaigns, 0) }

  var history = History(territory)
  for k in 1..=surveys {
    progress = (F32(k) + between(edit rng, -0.45, 0.45)) / surveys
    push_to(edit territory, stones, campaigns, progress)
    history.record(territory)
  }

  history
}

fn push_to(edit territory: Territory, stones: Stones, campaigns: [Campaign], progress: F32) {
  for campaign in campaigns {
    route = Route(open_sand_near(campaign.start.mix(campaign.end, progress), stones), stones)
    for _ in 0..7 {
      territory.bend_border(campaign.winner, campaign.loser, route)
    }
  }
}

// They keep well away from each other, and from the stones. Each colony gets a chance to win one
// before any wins a second.
fn plan(territory: Territory, stones: Stones, edit rng: Rng) -> List<Campaign> {
  var campaigns = List<Campaign>()
  for attempt in 0..900 {
    place = anywhere(edit rng, 10)
    winner = territory.holder_at(place)
    loser = Colony.all.first_where(
      colony => colony != winner and territory.trespass(colony, place) < 2
    ) else continue
    if attempt < 600 and campaigns.any(other => other.winner == winner) { continue }

    forward = field.toward(territory.nest(winner), territory.nest(loser))
    campaign = Campaign { winner, loser, start: place - forward * 12, end: place + forward * 6 }
    is_apart = campaigns.all(other => field.distance(other.end, campaign.end) > 38)
    if is_apart and not stones.any_stone_within(place, 12) { campaigns.push(campaign) }
    if campaigns.size == most_campaigns { break }
  }

  campaigns
}
