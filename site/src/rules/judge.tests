import ./fixtures { apart, game_of, rated, together }
import ./seating { Team }

fn seated(players: [Player], teams: [Team]) -> List<Seat> {
  List.filled_by(players.size, at => Seat { player: players[at], team: teams[at] })
}

test "teams that match in each skill beat teams that only match overall" {
  players = [0, 1].map(id => rated(id, :midfielder, 9, 1, 5))
    + [2, 3].map(id => rated(id, :midfielder, 1, 9, 5))
  judge = Judge(players, 2, :plays, [])
  expect judge.cost(seated(players, [0, 1, 0, 1])) == 0
  expect judge.cost(seated(players, [0, 0, 1, 1])) > 0
}

test "positions are shared out" {
  players =
    [0, 1].map(id => rated(id, :defender, 5, 5, 5)) + [2, 3].map(id => rated(id, :forward, 5, 5, 5))
  judge = Judge(players, 2, :plays, [])
  expect judge.cost(seated(players, [0, 1, 0, 1])) < judge.cost(seated(players, [0, 0, 1, 1]))
}

test "of two even splits, the one that parts regular teammates is better" {
  players = [0, 1, 2, 3].map(id => rated(id, :forward, 5, 5, 5))
  games = [game_of([[0, 1], [2, 3]]), game_of([[0, 1], [2, 3]]), game_of([[0, 1], [2]])]
  judge = Judge(players, 2, :plays, games)
  (mixed, same) = (seated(players, [0, 1, 0, 1]), seated(players, [0, 0, 1, 1]))
  expect judge.cost(mixed) < judge.cost(same)
  expect judge.regular_pairs() == 1
  expect judge.regular_pairs_parted(mixed) == 1 and judge.regular_pairs_parted(same) == 0
}

test "two who are to be kept together aren't a regular pair, but two to be kept apart are" {
  players = [0, 1, 2, 3].map(id => rated(id, :forward, 5, 5, 5))
  games = List.filled(3, game_of([[0, 1], [2]]))
  (request, regulars) = each((together(1, 0), 0), (apart(1, 0), 1), (together(1, 2), 1))
  judge = Judge(players, 2, :plays, games, requests: [request])
  expect judge.regular_pairs() == regulars
  expect (judge.cost(seated(players, [0, 0, 1, 1])) > 0) == (regulars > 0)
}
