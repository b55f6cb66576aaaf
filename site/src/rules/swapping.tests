import random
import ./fixtures { marks, random_requests, random_split, rated, split_of, together }
import ./player { Rating }
import ./seating { Seat }

// The first half of the players are on one team, and each has the same rating for every skill.
fn plans_for(
  ratings: [Rating],
  locked: [Int] = [],
  requests: [Request] = [],
) -> List<(List<Swap>, Int)> {
  teams = split_of(List.filled_by(ratings.size, id => Seat {
    player: rated(id, :midfielder, ratings[id], ratings[id], ratings[id]),
    team: 2 * id / ratings.size,
    is_locked: locked.has(id),
  }))

  plans(teams, Judge(teams.players(), 2, :plays, [], requests: requests))
    .map(plan => (plan.swaps, plan.gap_percent))
}

test "even teams need no swap" { expect plans_for([9, 3, 7, 5]) == [] }

test "a second swap isn't offered when one is enough" {
  expect plans_for([9, 7, 4, 6, 6, 2]) == [([(0, 3)], 0)]
}

test "two swaps are offered when they do better than one" {
  expect plans_for([9, 9, 9, 9, 1, 1, 1, 1]) == [([(0, 4)], 58), ([(0, 4), (1, 5)], 0)]
}

test "a locked player is never asked to swap" {
  expect plans_for([9, 7, 4, 6, 6, 2], locked: [3]) == [([(0, 4)], 0)]
}

test "two partners are asked to change sides together, and never one alone" {
  expect plans_for([9, 9, 9, 9, 1, 1, 1, 1], requests: [together(0, 1), together(2, 3)])
    == [([(0, 4), (1, 5)], 0)]
}

// A plain model of a swap that the page may suggest. It doesn't use Split.swap_alike, so that a
// slip there can't hide here.
fn after_swap(seats: [Seat], swap: Swap) -> List<Seat>? {
  (one, other) = (seats[swap.0], seats[swap.1])
  if one.is_locked or other.is_locked or one.player.is_keeper() != other.player.is_keeper() {
    return none
  }

  var after: List<Seat> = copy seats
  (after[swap.0].team, after[swap.1].team) = (other.team, one.team)
  after
}

// The places in the list of the requests whose marks have gone from one letter to the other.
fn turned(before: Str, after: Str, from: u8, to: u8) -> List<Int> {
  List.filled_by(before.size, at => at).filter(at => before[at] == from and after[at] == to)
}

test "no suggestion breaks a request, and the one that mends is the best of every swap" {
  set_time_limit(120s)
  team_count = each(2, 3, 4)
  var rng = random.new(1), times_mended = 0, times_planned = 0
  for _ in 0..400 {
    teams = random_split(rng.between(team_count, 12), team_count, edit rng)
    requests = random_requests(teams.seats.size + 1, edit rng)
    judge = Judge(teams.players(), team_count, :plays, [], requests: requests)
    before = marks(teams.seats, requests)
    for plan in plans(teams, judge) {
      expect turned(
        before,
        marks(with_suggested_swaps(teams, plan.swaps).seats, requests),
        'k',
        'x',
      ) == []
      times_planned += 1
    }

    // Each harmless swap that mends something, with what it mends and the gap that it leaves.
    var choices = List<(Swap, List<Int>, Int)>()
    for first in 0..teams.seats.size {
      for second in first + 1..teams.seats.size {
        seats = after_swap(teams.seats, (first, second)) else continue
        after = marks(seats, requests)
        mended = turned(before, after, 'x', 'k')
        if turned(before, after, 'k', 'x').is_empty() and not mended.is_empty() {
          choices.push(((first, second), mended, judge.gap_percent(seats)))
        }
      }
    }

    offered = remedy(teams, judge)
    expect (offered is none) == choices.is_empty()
    found = offered else continue
    (mended, gap) =
      (found.mended.filter_map(it => requests.find(it)).map(at => Int(at)), found.plan.gap_percent)
    expect found.plan.swaps.size == 1 and choices.has((found.plan.swaps[0], mended, gap))
    expect (mended[0], gap) == choices.map(choice => (choice.1[0], choice.2)).min()
    times_mended += 1
  }

  expect times_mended > 0 and times_planned > 0
}
