// Decides which requests a deal keeps, and finds splits that keep them.
import ./forcing { has_same_locks, teams_with_keeper }
import ./placing { Puzzle, Solver }
import ./request { Request, keeps_all }
import ./seating { Seat, keeper_count, team_size }
import ./split { Split }

// Whether these seats are another way to deal the split: the same players and locks, with even
// sizes and spread keepers.
pub spec fn is_rival(seats: [Seat], teams: Split) -> Bool {
  has_same_locks(seats, teams.seats) and seating.keeps_rules(seats, teams.team_count)
}

// Whether the split breaks a request only if no rival could keep it along with the kept ones above.
pub spec fn keeps_all_it_can(teams: Split, requests: [Request]) -> Bool {
  every at, request in requests {
    every rival: List<Seat> {
      if request.is_broken(teams.seats) and is_rival(rival, teams) {
        request.is_broken(rival) or any above in requests[..at] {
          above.is_broken(rival) and not above.is_broken(teams.seats)
        }
      }
    }
  }
}

// Goes down the list, and grants each request that applies and can be kept with those granted so
// far.
pub fn granted(base: Split, requests: [Request]) -> List<Request> {
  claim every teams: Split {
    if teams.team_count == base.team_count
        and has_same_locks(teams.seats, base.seats)
        and keeps_all(teams.seats, result) {
      keeps_all_it_can(teams, requests)
    }
  }

  var found = List<Request>()
  for done, request in requests {
    invariant every kept in found { requests[..done].has(kept) }
    invariant every at in 0..done {
      found.has(requests[at]) or not requests[at].applies(base.seats) or every rival: List<Seat> {
        not is_rival(rival, base)
          or requests[at].is_broken(rival)
          or any above in requests[..at] { found.has(above) and above.is_broken(rival) }
      }
    }

    if not request.applies(base.seats) { continue }
    var search = Search(base, copy found + [request])
    if search.near(base) is not none { found.push(request) }
  }

  found
}

// Looks for rivals of `base` that keep some requests. `order` has the seats as the solver takes
// them.
pub type Search { pub readonly base: Split, order: List<Int>, solver: Solver }
  claim is_puzzle_for(@solver.puzzle, @base, @order)

spec fn is_puzzle_for(puzzle: Puzzle, base: Split, order: [Int]) -> Bool {
  is_permutation(order, range_list(0, base.seats.size))
    and (every at in order { 0 <= at < base.seats.size })
    and puzzle.line == order.map(at => base.seats[at])
    and puzzle.team_count == base.team_count
    and puzzle.goals == teams_with_keeper(base.seats)
}

// So if the puzzle has no solution, no rival keeps the requests.
proof fn rivals_solve_the_puzzle(rival: [Seat], puzzle: Puzzle, base: Split, order: [Int]) {
  require is_puzzle_for(puzzle, base, order),
    is_rival(rival, base),
    keeps_all(rival, puzzle.requests)
  claim any seats: List<Seat> { puzzle.is_solved_by(seats) }

  seats = order.map(at => rival[at])
  prove range_list(0, rival.size).map(at => rival[at]) == rival
  prove is_permutation(seats, rival)
  prove every team in 0..4 {
    team_size(seats, team) == team_size(rival, team)
      and keeper_count(seats, team) == keeper_count(rival, team)
  }

  forcing.only_locks_bunch_keepers(rival, base.seats, base.team_count)
  prove puzzle.is_solved_by(seats)
}

pub fn Search.new(base: Split, take requests: List<Request>) -> Search {
  order = hardest_first(base.seats, requests)
  has_keeper = [0, 1, 2, 3].map(team => keeper_count(base.seats, team) > 0)
  puzzle = Puzzle {
    line: order.map(at => base.seats[at]),
    team_count: base.team_count,
    goals: has_keeper.count(has => has),
    requests,
  }

  Search { base, order, solver: Solver(puzzle) }
}

pub fn Search.requests(self) -> [Request] { @solver.puzzle.requests }

// A split that keeps the requests, and is much like `hint`.
pub fn Search.near(edit self, hint: Split) -> Split? {
  spec requests = old @solver.puzzle.requests
  claim identical((@base, @solver.puzzle), old (@base, @solver.puzzle))
  claim if result is some(teams) {
    teams.team_count == @base.team_count
      and is_rival(teams.seats, @base)
      and keeps_all(teams.seats, requests)
  } else {
    every rival: List<Seat> { not is_rival(rival, @base) or not keeps_all(rival, requests) }
  }

  prove every rival: List<Seat> {
    if is_rival(rival, @base) and keeps_all(rival, requests) {
      any seats: List<Seat> { @solver.puzzle.is_solved_by(seats) }
    }
  } by {
    rivals_solve_the_puzzle(rival, @solver.puzzle, @base, @order)
  }

  teams = try @solver.solve(@order.map(at => hint.seats[at].team))
  var draft = copy @base.seats
  for turn, at in @order {
    invariant has_same_locks(draft, @base.seats)

    if not draft[at].is_locked { draft[at].team = teams[turn] }
  }

  if not seating.keeps_rules(draft, @base.team_count)
      or not keeps_all(draft, @solver.puzzle.requests) {
    panic("the solver keeps the rules and the requests")
  }

  Split.from_draft(draft, @base.team_count)
}

// Any order gives the right answer, but this one runs into trouble soonest.
fn hardest_first(seats: [Seat], requests: [Request]) -> List<Int> {
  ids = linked_ids(requests)
  List
    .filled_by(seats.size, at => at)
    .sorted_by(
      at => (
        not seats[at].is_locked,
        ids.find(seats[at].player.id) else ids.size,
        not seats[at].player.is_keeper(),
      )
    )
}

// The players in the requests, with those who are linked side by side. Groups that need the most
// room on one team come first, and then those with the last request, which is the one that may not
// fit.
fn linked_ids(requests: [Request]) -> List<Int> {
  var groups = List<List<Request>>(), left = requests.reversed()
  while not left.is_empty() {
    var group: List<Request> = [left.remove(0)]
    while left.find_where(next => group.any(it => it.names(next.first) or it.names(next.second)))
        is some(at) {
      group.push(left.remove(at))
    }

    groups.push(group)
  }

  groups
    .sorted_by(group => -group.count(request => request.kind == :together))
    .flat_map(group => group.flat_map(request => [request.first, request.second]))
}
