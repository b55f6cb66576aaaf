import ./fixtures { game_of, rated }

fn streaks(games: [Game]) -> List<(Size, Size, Int)> {
  players = [10, 11, 12].map(id => rated(id, :forward, 5, 5, 5))
  pairs(players, games).map(pair => (pair.first, pair.second, pair.streak))
}

test "a streak goes back to the last time that two players were opponents" {
  together = game_of([[10, 11], [12]])
  expect streaks([together, together, game_of([[10, 12], [11]]), together]) == [(0, 1, 2)]
  expect streaks([]) == []
}

test "a streak outlasts a change of shirts, and a week off" {
  games = [
    game_of([[10, 11], []]),
    game_of([[10], [12]]),
    game_of([[12], []]),
    game_of([[12], [10, 11]]),
  ]
  expect streaks(games) == [(0, 1, 2)]
}

test "only the last twelve games count" {
  expect streaks(List.filled(20, game_of([[10], [11, 12]]))) == [(1, 2, 12)]
}
