// All of the food in the world, counted in drops. A drop falls in a pile, is carried home, is kept
// as honey and is eaten.
import ./colony { Colony, colony_count }

const egg_price = 10

// `piles` has the drops that are left in each pile, by its id. `purchases` has how many eggs each
// colony has paid for.
pub type Stores {
  pub readonly piles: Map<Int, Size> = Map(),
  pub readonly carried: Size = 0,
  pub readonly pots: List<Size>,
  pub readonly eaten: Size = 0,
  pub readonly supplied: Size,
  pub readonly purchases: [Size; colony_count] = [0; colony_count],
  next_pile: Size = 0,
} where pots.size == colony_count
  // No drop is ever made or lost on its way.
  claim @supplied == @piles.values().sum() + @carried + @pots.sum() + @eaten
  claim every id, _ in @piles { id < @next_pile }

pub fn Stores.new(honey_each: u16) -> Stores {
  Stores {
    pots: List.filled(colony_count, Size(honey_each)),
    supplied: colony_count * Int(honey_each),
  }
}

pub fn Stores.honey(self, colony: Colony) -> Size { @pots[Int(colony)] }

pub fn Stores.eggs_bought(self, colony: Colony) -> Size { @purchases[Int(colony)] }

pub fn Stores.left_in(self, pile: Int) -> Size { @piles.get(pile) else 0 }

// Returns the id of the new pile.
pub fn Stores.add_pile(edit self, drops: u16) -> Int {
  claim @left_in(result) == drops and @supplied == old @supplied + drops
  claim @carried == old @carried

  pile = @next_pile
  @next_pile += 1
  @piles[pile] = drops
  @supplied += drops
  pile
}

// Returns false if the pile has nothing left.
pub fn Stores.pick_up(edit self, pile: Int) -> Bool {
  claim result == (old @left_in(pile) > 0)
  claim if result { @carried == old @carried + 1 } else { identical(self, old self) }
  claim @supplied == old @supplied

  left = @left_in(pile)
  if left == 0 { return false }
  if left == 1 { _ = @piles.swap_remove(pile) } else { @piles[pile] = left - 1 }
  @carried += 1
  true
}

pub fn Stores.put_away(edit self, colony: Colony) {
  proved require @carried > 0
  claim @carried == old @carried - 1 and @honey(colony) == old @honey(colony) + 1
  claim @supplied == old @supplied

  @carried -= 1
  @pots[Int(colony)] += 1
}

// The colony eats one drop. Returns false if it has none.
pub fn Stores.eat(edit self, colony: Colony) -> Bool {
  claim result == (old @honey(colony) > 0)
  claim if result { @honey(colony) == old @honey(colony) - 1 } else { identical(self, old self) }
  claim @carried == old @carried and @supplied == old @supplied

  if @honey(colony) == 0 { return false }
  @pots[Int(colony)] -= 1
  @eaten += 1
  true
}

// The colony pays for an egg from its own honey, which counts as eaten. Returns false if it can't.
pub fn Stores.buy_egg(edit self, colony: Colony) -> Bool {
  claim result == (old @honey(colony) >= 10)
  claim if result { @eaten == old @eaten + 10 } else { identical(self, old self) }
  claim every other: Colony {
    bought = if result and other == colony { 1 } else { 0 }
    @honey(other) == (old self).honey(other) - 10 * bought
      and @eggs_bought(other) == (old self).eggs_bought(other) + bought
  }

  claim @carried == old @carried and @supplied == old @supplied

  if @honey(colony) < egg_price { return false }
  @pots[Int(colony)] -= egg_price
  @eaten += egg_price
  @purchases[Int(colony)] += 1
  true
}
