import ./fixtures { rated, split_of }
import ./seating { Seat, Team }

fn teams(of: [Team]) -> Split {
  seats = List.filled_by(of.size, id => Seat { player: rated(id, :forward, 5, 5, 5), team: of[id] })
  split_of(seats, team_count: 1 + (of.max() else 1))
}

test "the same teams in other shirts aren't different" {
  expect players_moved(teams([0, 0, 1, 1]), teams([1, 1, 0, 0])) == 0
  expect not is_noticeable(teams([0, 0, 1, 1, 2, 2]), teams([1, 1, 2, 2, 0, 0]))
}

test "one swap is noticed among eight players, but not among nine" {
  expect is_noticeable(teams([0, 0, 0, 0, 1, 1, 1, 1]), teams([0, 0, 0, 1, 0, 1, 1, 1]))
  nine = teams([0, 0, 0, 0, 1, 1, 1, 1, 1])
  swapped = teams([1, 1, 1, 0, 1, 0, 0, 0, 0])
  expect players_moved(nine, swapped) == 2 and not is_noticeable(nine, swapped)
}
