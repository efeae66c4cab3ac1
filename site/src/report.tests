import ./life/muster
import ./life/tournament { Side }
import ./testing/scenes { put_below, showdown, teal_of }

test "a scoreboard sets each side's true number beside the other side's guess" {
  var world = showdown(3, 2, [], 1)
  edit held = world.tournaments.get(0) else panic("there's no tournament")
  held.sides = [
    Side { colony: :coral, present: 60, hidden: 40, odds: 90 },
    Side { colony: :teal, present: 20, odds: 110 },
  ]

  report = Report.of(world)
  expect report.scoreboards[0].scores == [
    Score { colony: :coral, present: 60, passes_for: 22, is_bluffing: false },
    Score { colony: :teal, present: 20, passes_for: 54, is_bluffing: true },
  ]
  expect report.standings[0] == Standing {
    colony: :coral,
    called: 3,
    awake: 3,
    asleep: 0,
    eggs: 0,
    honey: 200,
    percent_of_sand: 50,
  }
}

test "a colony's standing counts its called, its awake, its sleepers and its eggs apart" {
  var world = teal_of(75, 100)
  put_below(edit world, :teal, 4)
  expect muster.call(edit world, 0, 0) and world.roster.lay(:coral, 0)
  expect world.roster.lay(:teal, 0) and world.roster.lay(:teal, 0)
  expect Report.of(world).standings[3] == Standing {
    colony: :teal,
    called: 1,
    awake: 71,
    asleep: 4,
    eggs: 2,
    honey: 80,
    percent_of_sand: 50,
  }
}

test "in an opening scene, no board stands on another tournament" {
  set_time_limit(2m)
  boards = Report.of(World.under_way(u32(each(1..=8)))).scoreboards
  for board in boards {
    expect boards.all(
      other => other.id == board.id or field.distance(other.crowd_at, board.at) > 15
    )
  }
}
