// Ants 0 and 1 are Coral's, and ants 2 and 3 are Teal's.
fn two_a_side() -> Roster { Roster([:coral, :coral, :teal, :teal], 0) }

test "a display needs two free ants who were called, from different colonies" {
  var roster = two_a_side()
  expect not roster.pair(0, 2)
  for id in 0..4 { expect roster.call(id) }
  expect not roster.pair(0, 0) and not roster.pair(0, 1)
  expect roster.pair(0, 2)
  expect not roster.pair(1, 2) and not roster.release(0)

  roster.part(2)
  expect roster.ants.all(ant => ant.duty == :called)
  expect roster.pair(1, 2)
}

test "a called ant gathers nothing until she's released" {
  var roster = two_a_side()
  pile = roster.drop_food(3)
  expect roster.gather(1, pile)
  expect roster.call(0) and roster.call(1)
  expect not roster.gather(0, pile) and not roster.deliver(1)

  expect roster.release(0) and roster.release(1)
  expect roster.gather(0, pile) and roster.deliver(1)
  expect roster.stores.honey(:coral) == 1 and roster.stores.left_in(pile) == 1
}

test "the two ants in a display can come away with opposite opinions" {
  var roster = two_a_side()
  expect roster.call(0) and roster.call(2)
  for _ in 0..200 { roster.keep_waiting(0) }
  expect roster.pair(0, 2)
  expect roster.ants[0].tally.odds() < 100 < roster.ants[2].tally.odds()
}

test "an egg costs its colony ten drops, which count as eaten, and hatches after twenty seconds" {
  var roster = Roster([:coral, :teal], 15)
  expect roster.lay(:teal, 100) and not roster.lay(:teal, 100)
  expect roster.stores.honey(:teal) == 5 and roster.stores.honey(:coral) == 15
  expect roster.stores.eaten == 10

  expect roster.hatch(699) is none and roster.hatch(700) == Colony.teal
  expect roster.ants[2] == Ant { colony: :teal, tally: Tally() } and roster.hatch(9999) is none
  expect roster.ants_in(:teal) == 2 and roster.founding_size(:teal) == 1
}

test "a colony's ants and eggs stop at 200, whatever its rivals have" {
  var roster = Roster(List.filled(198, Colony.teal), 100)
  expect roster.lay(:teal, 0) and roster.lay(:coral, 0) and roster.lay(:teal, 60)
  expect not roster.lay(:teal, 120) and roster.stores.honey(:teal) == 80
  expect roster.hatch(600) == Colony.teal and not roster.lay(:teal, 600)
}

// Teal was founded with 60 ants, and has grown to this many.
fn grown_teal(size: Size) -> Roster {
  var roster = Roster(List.filled(60, Colony.teal), 2000)
  for _ in 60..size {
    expect roster.lay(:teal, 0) and roster.hatch(600) == Colony.teal
  }

  roster
}

test "nobody goes below if that would leave fewer awake than the founding size" {
  var roster = grown_teal(62)
  expect roster.put_to_sleep(0) and roster.put_to_sleep(61) and not roster.put_to_sleep(1)
  expect roster.awake_in(:teal) == 60 and roster.ants_in(:teal) == 62
}

test "of 70 awake, nobody goes below while 42 are called, and one may while 41 are" {
  var roster = grown_teal(70)
  for id in 0..42 { expect roster.call(id) }
  expect not roster.put_to_sleep(69)
  expect roster.release(0) and roster.put_to_sleep(69) and not roster.put_to_sleep(68)
}

test "an ant can't go below while she's called, or with a drop" {
  var roster = grown_teal(70)
  expect roster.call(0) and roster.gather(1, roster.drop_food(1))
  expect not roster.put_to_sleep(0) and not roster.put_to_sleep(1)
  expect roster.release(0) and roster.deliver(1)
  expect roster.put_to_sleep(0) and roster.put_to_sleep(1)
}

test "a sleeper can't be called, released or given food, until her own colony wakes her" {
  var roster = grown_teal(61)
  pile = roster.drop_food(1)
  expect roster.put_to_sleep(5) and roster.called_in(:teal) == 0
  expect not roster.call(5) and not roster.release(5) and not roster.gather(5, pile)
  expect roster.wake(:coral) is none and roster.wake(:teal) == 5 and roster.wake(:teal) is none
  expect roster.gather(5, pile) and roster.call(5)
}
