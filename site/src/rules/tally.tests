fn after_waits(waits: [Int]) -> Tally {
  var tally = Tally()
  for wait in waits {
    for _ in 0..wait { tally = tally.after_waiting() }
    tally = tally.after_encounter()
  }

  tally
}

test "ordinary waits mean even sides, and she stays" {
  tally = after_waits([even_wait, even_wait, even_wait])
  expect tally.odds() == 100 and tally.verdict() == :stay
}

test "long waits mean few enemies, and she stays" {
  tally = after_waits([200, 200, 200])
  expect tally.odds() < 50 and tally.verdict() == :stay
}

test "short waits send her for help" { expect after_waits([25, 25]).verdict() == :fetch_help }

test "she retreats if she never has to wait" { expect after_waits([0, 0, 0]).verdict() == :retreat }

test "one quick encounter isn't enough to go on" {
  tally = after_waits([0])
  expect tally.odds() > worrying_odds and tally.verdict() == :stay
}

test "an ant who meets nobody comes to think that there's hardly anybody" {
  var tally = Tally()
  for _ in 0..2 * longest_wait { tally = tally.after_waiting() }
  expect tally.odds() < 33
}
