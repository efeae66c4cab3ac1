test "a drop goes from a pile to its colony's pots, and is eaten" {
  var stores = Stores(0)
  pile = stores.add_pile(2)
  expect stores.pick_up(pile) and stores.left_in(pile) == 1
  if stores.carried > 0 { stores.put_away(:teal) }
  expect stores.honey(:teal) == 1 and stores.honey(:coral) == 0
  expect stores.eat(:teal) and not stores.eat(:teal)
}

test "an empty pile gives nothing, and its id isn't used again" {
  var stores = Stores(0)
  first = stores.add_pile(1)
  expect stores.pick_up(first)
  second = stores.add_pile(5)
  expect not stores.pick_up(first) and stores.left_in(second) == 5
}
