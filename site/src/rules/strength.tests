import ./fixtures { rated }

fn three_against_two() -> List<Seat> {
  [
    Seat { player: rated(0, :keeper, 1, 8, 4), team: 0 },
    Seat { player: rated(1, :midfielder, 6, 5, 9), team: 0 },
    Seat { player: rated(2, :forward, 9, 2, 7), team: 0 },
    Seat { player: rated(3, :defender, 4, 7, 6), team: 1 },
    Seat { player: rated(4, :defender, 8, 6, 7), team: 1 },
  ]
}

test "an extra player who plays counts in full" {
  teams = measure(three_against_two(), 2, :plays)
  expect teams.map(team => team.skills) == [[16, 15, 20], [12, 13, 13]]
  expect teams.map(team => team.overall()) == [51, 38]
  expect gap_percent(teams) == 35
}

test "a side with a rolling sub is scaled down to the other's size" {
  teams = measure(three_against_two(), 2, :rotates)
  expect teams.map(team => team.skills) == [[11, 10, 13], [12, 13, 13]]
  expect gap_percent(teams) == 24
}

test "each line is measured by the skill that it needs" {
  teams = measure(three_against_two(), 2, :plays)
  expect Position.all.map(position => teams[0].line(position)) == [8, 0, 7, 9]
  expect Position.all.map(position => teams[1].line(position)) == [0, 13, 0, 0]
  expect teams[1].head_count(:defender) == 2
}

test "empty teams can be measured" (extra: ExtraPlayer) {
  expect gap_percent(measure([], 2, extra)) == 0
  expect gap_percent(measure(three_against_two(), 3, extra)) == 100
}
