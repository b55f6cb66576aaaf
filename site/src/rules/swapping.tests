import ./fixtures { rated, split_of }
import ./player { Rating }
import ./seating { Seat }

// The first half of the players are on one team, and each has the same rating for every skill.
fn plans_for(ratings: [Rating], locked: [Int] = []) -> List<(List<Swap>, Int)> {
  teams = split_of(List.filled_by(ratings.size, id => Seat {
    player: rated(id, :midfielder, ratings[id], ratings[id], ratings[id]),
    team: 2 * id / ratings.size,
    is_locked: locked.has(id),
  }))

  plans(teams, Judge(teams.players(), 2, :plays, [])).map(plan => (plan.swaps, plan.gap_percent))
}

test "even teams need no swap" { expect plans_for([9, 3, 7, 5]) == [] }

test "a second swap isn't offered when one is enough" {
  expect plans_for([9, 7, 4, 6, 6, 2]) == [([(0, 3)], 0)]
}

test "two swaps are offered when they do better than one" {
  expect plans_for([9, 9, 9, 9, 1, 1, 1, 1]) == [([(0, 4)], 58), ([(0, 4), (1, 5)], 0)]
}

test "a locked player is never asked to swap" {
  expect plans_for([9, 7, 4, 6, 6, 2], locked: [3]) == [([(0, 4)], 0)]
}
