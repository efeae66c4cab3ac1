// How one ant counts heads without being able to count. If a free opponent turns up at once, there
// must be plenty of them. If she has to queue for one, there can't be many.
//
// This module imports nothing, and a Tally is told only that time has passed or that she has met
// someone. So nothing else can get into her estimate.

// The world moves in ticks, and waits are measured in them.
pub const ticks_per_second = 30

// How long the wait for an opponent is on open sand, when the sides are even.
pub const even_wait = 2 * ticks_per_second

// Beyond this, one wait feels like another.
pub const longest_wait = 15 * ticks_per_second

// Even in a throng, it takes about this long to catch someone's eye.
const shortest_wait = 12

// She makes no decision on fewer encounters than this.
pub const encounters_to_decide = 2

// She loses count after this many, which is far more than she meets before she tires.
const most_encounters = 999

// At these odds she runs for help, and at these she gives up.
pub const worrying_odds = 125
pub const hopeless_odds = 320

pub type Wait = Int where 0 <= it <= longest_wait
pub type Verdict = stay | fetch_help | retreat

// `waiting` is the wait that she's in now, and `usual_wait` is a running average of earlier ones.
pub type Tally {
  pub readonly encounters: Size,
  pub readonly waiting: Wait,
  pub readonly usual_wait: Wait,
}

// She arrives with an open mind.
pub fn Tally.new() -> Tally {
  claim result.odds() == 100 and result.verdict() == :stay

  Tally { encounters: 0, waiting: 0, usual_wait: even_wait }
}

pub fn Tally.after_waiting(self) -> Tally {
  claim result.waiting == min(@waiting + 1, longest_wait)
  claim result.encounters == @encounters and result.usual_wait == @usual_wait

  // Being kept waiting never makes the enemy seem stronger.
  claim result.odds() <= @odds()

  Tally { ..self, waiting: min(@waiting + 1, longest_wait) }
}

pub fn Tally.after_encounter(self) -> Tally {
  claim result.encounters == min(@encounters + 1, most_encounters) and result.waiting == 0
  claim min(@waiting, @usual_wait) <= result.usual_wait <= max(@waiting, @usual_wait)

  Tally {
    encounters: min(@encounters + 1, most_encounters),
    waiting: 0,
    usual_wait: (@usual_wait + @waiting) / 2,
  }
}

// Her estimate, as the number of enemies for each hundred of her own side. A wait that has already
// run longer than usual counts before it's over.
pub fn Tally.odds(self) -> Int {
  claim 15 <= result <= 600

  // Waits of half the usual length, or of twice, are plain to her.
  claim if max(@usual_wait, @waiting) <= even_wait / 2 { result >= 150 }
  claim if @usual_wait >= 2 * even_wait { result <= 60 }

  felt_wait = max(@usual_wait, (@usual_wait + @waiting) / 2)
  100 * (even_wait + shortest_wait) / (felt_wait + shortest_wait)
}

pub fn Tally.verdict(self) -> Verdict {
  spec is_sure = @encounters >= encounters_to_decide
  claim (result == :retreat) == (is_sure and @odds() >= hopeless_odds)
  claim (result == :fetch_help) == (is_sure and worrying_odds <= @odds() < hopeless_odds)

  // She never leaves the border while she believes that her side is the larger.
  claim if @odds() <= 100 { result == :stay }

  if @encounters < encounters_to_decide or @odds() < worrying_odds { return :stay }
  if @odds() < hopeless_odds { :fetch_help } else { :retreat }
}

// Of two ants, the one who has waited longer never thinks the enemy stronger.
pub proof fn longer_waits_mean_fewer_enemies(patient: Tally, hurried: Tally) {
  require patient.usual_wait >= hurried.usual_wait and patient.waiting >= hurried.waiting
  claim patient.odds() <= hurried.odds()
  claim patient.after_encounter().odds() <= hurried.after_encounter().odds()
}
