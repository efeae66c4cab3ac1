// Who every ant is and what she's on duty for. An ant's id is her place in the list. Other modules
// can change a Roster only through these methods, so its rules hold however the ants move.
import ./colony { Colony, colony_count }
import ./stores { Stores }
import ./tally { Tally, ticks_per_second }

// A colony's eggs count toward this.
const most_ants = 200

// A colony always keeps some of its awake ants foraging.
const most_called_percent = 60

pub const ticks_to_hatch = 20 * ticks_per_second

// An ant who is `called` belongs to the border until she's released, even while she runs an errand.
pub type Duty = foraging | called | displaying(rival: Int) | asleep

// She can be released and called again within one tick, and only `times_called` tells that apart
// from having stayed at the border.
pub data Ant {
  colony: Colony,
  duty: Duty = :foraging,
  times_called: Size = 0,
  has_food: Bool = false,
  tally: Tally,
}

pub fn Ant.is_called(self) -> Bool {
  claim result == (@duty != :foraging and @duty != :asleep)

  @duty is :called | :displaying(_)
}

// `laid_at` is a tick.
pub data Egg { colony: Colony, laid_at: Size }

// `founding_sizes` has how many ants each colony began with.
pub type Roster {
  pub readonly ants: List<Ant>,
  pub readonly eggs: List<Egg> = [],
  pub readonly founding_sizes: List<Size>,
  pub readonly stores: Stores,
} where founding_sizes.size == colony_count
  // A display is exactly two ants, from different colonies, and each has no other rival.
  claim every id, ant in @ants {
    if ant.duty is :displaying(rival) {
      0 <= rival < @ants.size
        and @ants[rival].duty == :displaying(id)
        and @ants[rival].colony != ant.colony
    }
  }
  // Each drop that's being carried is on some ant.
  claim @stores.carried == @ants.count(ant => ant.has_food)
  // Beyond its founders, a colony has one ant or egg for each that it has paid for, and 200 in all.
  claim every colony: Colony {
    members = @ants.count(ant => ant.colony == colony) + @eggs.count(egg => egg.colony == colony)
    members == @founding_sizes[Int(colony)] + @stores.eggs_bought(colony) and members <= 200
  }
  // A sleeper holds no food, and no colony has fewer awake than it was founded with.
  claim every ant in @ants { not (ant.duty == :asleep and ant.has_food) }
  claim every colony: Colony {
    @ants.count(ant => ant.colony == colony and ant.duty != :asleep) >= @founding_sizes[Int(colony)]
  }
  claim every method { carries_on(old self, self) }

// She hasn't been called since, so if she's at the border, she has been there all along.
pub spec fn is_same_call(was: Ant, now: Ant) -> Bool { now.times_called == was.times_called }

// Every ant is still there, in the same colony, and one who stays called gathers nothing.
pub spec fn carries_on(before: Roster, after: Roster) -> Bool {
  after.founding_sizes == before.founding_sizes
    and after.ants.size >= before.ants.size
    and every id, was in before.ants {
      now = after.ants[id]
      now.colony == was.colony
        and now.times_called >= was.times_called
        and if is_same_call(was, now) and now.is_called() {
          was.is_called() and now.has_food == was.has_food
        }
    }
}

// Everybody is still there, and nobody but these two has changed.
spec fn only_changed(before: [Ant], after: [Ant], a: Int, b: Int) -> Bool {
  after.size == before.size
    and every id in 0..before.size { id == a or id == b or after[id] == before[id] }
}

pub fn Roster.new(colonies: [Colony], honey_each: u16) -> Roster {
  require Colony.all.all(colony => colonies.count(other => other == colony) <= most_ants)
  claim result.ants == colonies.map(colony => Ant { colony, tally: Tally() })

  Roster {
    ants: colonies.map(colony => Ant { colony, tally: Tally() }),
    founding_sizes: Colony.all.map(colony => colonies.count(other => other == colony)),
    stores: Stores(honey_each),
  }
}

pub fn Roster.founding_size(self, colony: Colony) -> Size { @founding_sizes[Int(colony)] }

pub fn Roster.ants_in(self, colony: Colony) -> Size { @ants.count(ant => ant.colony == colony) }

pub fn Roster.eggs_in(self, colony: Colony) -> Size { @eggs.count(egg => egg.colony == colony) }

pub fn Roster.awake_in(self, colony: Colony) -> Size {
  @ants.count(ant => ant.colony == colony and ant.duty != :asleep)
}

pub fn Roster.called_in(self, colony: Colony) -> Size {
  @ants.count(ant => ant.colony == colony and ant.is_called())
}

// How many it has awake beyond its founding size.
pub fn Roster.extra_in(self, colony: Colony) -> Size { @awake_in(colony) - @founding_size(colony) }

pub fn leaves_enough_foraging(called: Int, awake: Int) -> Bool {
  called * 100 <= awake * most_called_percent
}

// ## The border
// Each method that returns a Bool returns false if the ant's duty doesn't allow it.

// She goes with an empty tally, whatever the ant who called her believes.
pub fn Roster.call(edit self, id: Int) -> Bool {
  require 0 <= id < @ants.size
  spec was = old @ants[id]
  claim result == (was.duty == :foraging)
  claim @ants[id]
    == if result {
      Ant { ..was, duty: :called, times_called: @ants[id].times_called, tally: Tally() }
    } else {
      was
    }

  claim if result { @ants[id].times_called == was.times_called + 1 }
  claim only_changed(old @ants, @ants, id, id) and identical(@stores, old @stores)

  if @ants[id].duty != :foraging { return false }
  @ants[id].duty = :called
  @ants[id].times_called += 1
  @ants[id].tally = Tally()
  true
}

// She can't be released in the middle of a display.
pub fn Roster.release(edit self, id: Int) -> Bool {
  require 0 <= id < @ants.size
  spec was = old @ants[id]
  claim result == (was.duty == :called)
  claim @ants[id] == if result { Ant { ..was, duty: :foraging } } else { was }
  claim only_changed(old @ants, @ants, id, id) and identical(@stores, old @stores)

  if @ants[id].duty != :called { return false }
  @ants[id].duty = :foraging
  true
}

// She has spent one more tick looking for an opponent.
pub fn Roster.keep_waiting(edit self, id: Int) {
  require 0 <= id < @ants.size
  spec was = old @ants[id]
  claim @ants[id]
    == if was.duty == :called { Ant { ..was, tally: was.tally.after_waiting() } } else { was }
  claim only_changed(old @ants, @ants, id, id) and identical(@stores, old @stores)

  if @ants[id].duty == :called { @ants[id].tally = @ants[id].tally.after_waiting() }
}

// Starts a display. Each ant adds the encounter to her own tally, and learns nothing of the
// other's.
pub fn Roster.pair(edit self, a: Int, b: Int) -> Bool {
  require 0 <= a < @ants.size and 0 <= b < @ants.size
  spec first = old @ants[a]
  spec second = old @ants[b]
  claim result
    == (first.duty == :called and second.duty == :called and first.colony != second.colony)
  claim if result {
    @ants[a] == Ant { ..first, duty: :displaying(b), tally: first.tally.after_encounter() }
      and @ants[b] == Ant { ..second, duty: :displaying(a), tally: second.tally.after_encounter() }
  } else {
    identical(self, old self)
  }

  claim only_changed(old @ants, @ants, a, b) and identical(@stores, old @stores)

  if @ants[a].duty != :called or @ants[b].duty != :called { return false }
  if @ants[a].colony == @ants[b].colony { return false }
  @ants[a] = Ant { ..@ants[a], duty: :displaying(b), tally: @ants[a].tally.after_encounter() }
  @ants[b] = Ant { ..@ants[b], duty: :displaying(a), tally: @ants[b].tally.after_encounter() }
  true
}

// Ends the display that this ant is in, if any. Both walk away just as they were.
pub fn Roster.part(edit self, id: Int) {
  require 0 <= id < @ants.size
  spec was = old @ants[id]
  claim if was.duty is :displaying(rival) {
    @ants[id] == Ant { ..was, duty: :called }
      and @ants[rival] == Ant { ..(old @ants)[rival], duty: :called }
      and only_changed(old @ants, @ants, id, rival)
  } else {
    identical(self, old self)
  }

  claim identical(@stores, old @stores)

  :displaying(rival) = @ants[id].duty else return
  @ants[id].duty = :called
  @ants[rival].duty = :called
}

// ## Food

// Returns the id of the new pile.
pub fn Roster.drop_food(edit self, drops: u16) -> Int {
  claim @ants == old @ants and @stores.left_in(result) == drops

  @stores.add_pile(drops)
}

// An ant who has been called can't pick up food.
pub fn Roster.gather(edit self, id: Int, pile: Int) -> Bool {
  require 0 <= id < @ants.size
  spec was = old @ants[id]
  claim result == (was.duty == :foraging and not was.has_food and old @stores.left_in(pile) > 0)
  claim if result { @ants[id] == Ant { ..was, has_food: true } } else { identical(self, old self) }
  claim only_changed(old @ants, @ants, id, id) and @stores.supplied == old @stores.supplied

  if @ants[id].duty != :foraging or @ants[id].has_food { return false }
  if not @stores.pick_up(pile) { return false }
  @ants[id].has_food = true
  true
}

// Nor can she deliver any. If she was called with a drop, she keeps it until she's released.
pub fn Roster.deliver(edit self, id: Int) -> Bool {
  require 0 <= id < @ants.size
  spec was = old @ants[id]
  claim result == (was.duty == :foraging and was.has_food)
  claim if result {
    @ants[id] == Ant { ..was, has_food: false }
      and @stores.honey(was.colony) == old @stores.honey(was.colony) + 1
  } else {
    identical(self, old self)
  }

  claim only_changed(old @ants, @ants, id, id) and @stores.supplied == old @stores.supplied

  if @ants[id].duty != :foraging or not @ants[id].has_food { return false }
  @stores.put_away(@ants[id].colony)
  @ants[id].has_food = false
  true
}

// The colony eats one drop of honey. Returns false if it has none, and nobody starves.
pub fn Roster.feed(edit self, colony: Colony) -> Bool {
  claim result == (old @stores.honey(colony) > 0)
  claim @ants == old @ants and @stores.supplied == old @stores.supplied

  @stores.eat(colony)
}

// ## Growth

// Returns false if the colony is full, or can't pay.
pub fn Roster.lay(edit self, colony: Colony, now: Size) -> Bool {
  claim result
    == (old @stores.honey(colony) >= 10 and old @ants_in(colony) + old @eggs_in(colony) < 200)
  claim if result {
    @eggs == old @eggs + [Egg { colony, laid_at: now }]
      and @stores.honey(colony) == old @stores.honey(colony) - 10
  } else {
    identical(self, old self)
  }

  claim @ants == old @ants and @stores.supplied == old @stores.supplied

  if @ants_in(colony) + @eggs_in(colony) >= most_ants or not @stores.buy_egg(colony) {
    return false
  }

  @eggs.push(Egg { colony, laid_at: now })
  true
}

// Hatches the oldest egg if its time has come, and returns the colony of the new ant.
pub fn Roster.hatch(edit self, now: Size) -> Colony? {
  claim (result is none) == (old @eggs.is_empty() or now < (old @eggs)[0].laid_at + 20 * 30)
  claim if result is some(colony) {
    colony == (old @eggs)[0].colony
      and @eggs == (old @eggs)[1..]
      and @ants == old @ants + [Ant { colony, tally: Tally() }]
  } else {
    identical(self, old self)
  }

  claim identical(@stores, old @stores)

  if now < (try @eggs.first()).laid_at + ticks_to_hatch { return none }
  colony = @eggs.remove(0).colony
  @ants.push(Ant { colony, tally: Tally() })
  colony
}

// ## Sleep

// Only a forager with empty jaws can go below, and only if her colony can do without her.
pub fn Roster.put_to_sleep(edit self, id: Int) -> Bool {
  require 0 <= id < @ants.size
  spec was = old @ants[id]
  spec left_awake = old @ants.count(ant => ant.colony == was.colony and ant.duty != :asleep) - 1
  spec away = old @ants.count(ant => ant.colony == was.colony and ant.is_called())
  claim result
    == (was.duty == :foraging
      and not was.has_food
      and left_awake >= @founding_size(was.colony)
      and away * 5 <= left_awake * 3)
  claim if result { @ants[id] == Ant { ..was, duty: :asleep } } else { identical(self, old self) }
  claim only_changed(old @ants, @ants, id, id) and identical(@stores, old @stores)

  colony = @ants[id].colony
  if @ants[id].duty != :foraging or @ants[id].has_food or @extra_in(colony) == 0 { return false }
  if not leaves_enough_foraging(@called_in(colony), @awake_in(colony) - 1) { return false }
  @ants[id].duty = :asleep
  true
}

// Wakes one of the colony's sleepers, if it has any, and returns her id.
pub fn Roster.wake(edit self, colony: Colony) -> Int? {
  claim (result is none) == not old @ants.any(ant => ant.colony == colony and ant.duty == :asleep)
  claim if result is some(id) {
    0 <= id < @ants.size
      and (old @ants)[id].colony == colony
      and (old @ants)[id].duty == :asleep
      and @ants[id] == Ant { ..(old @ants)[id], duty: :foraging }
      and only_changed(old @ants, @ants, id, id)
  } else {
    identical(self, old self)
  }

  claim identical(@stores, old @stores)

  id = try @ants.find_where(ant => ant.colony == colony and ant.duty == :asleep)
  @ants[id].duty = :foraging
  id
}
