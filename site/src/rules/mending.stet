// Turns any draft into teams that keep the rules, a move or two at a time. Dealing, latecomers,
// people going home and moves by hand all end here.
import ./forcing { has_same_locks, is_alternative, teams_with_keeper }
import ./seating { Seat, Team, TeamCount, keeper_count, team_size }

data Move { at: Size, to: Team }

// Where there's a choice of whom to move, it takes the draft for which `cost` is lowest.
pub fn mended<C: Ordered + Owned>(
  draft: [Seat],
  team_count: TeamCount,
  cost: pure fn([Seat]) -> C,
) -> List<Seat> {
  require seating.is_everyone_placed(draft, team_count)
  claim seating.keeps_rules(result, team_count) and has_same_players(result, draft)
  claim if seating.keeps_rules(draft, team_count) { result == draft }

  // A lock is released only if no even teams could honor them all.
  claim every other: List<Seat> {
    if is_alternative(other, draft, team_count) { has_same_locks(result, draft) }
  }

  claim adds_no_locks(result, draft)
  claim terminates

  spread_keepers(even_out(draft, team_count, cost), team_count, cost)
}

pub spec fn has_same_players(after: [Seat], before: [Seat]) -> Bool {
  after.size == before.size and every i, seat in before { after[i].player == seat.player }
}

pub spec fn adds_no_locks(after: [Seat], before: [Seat]) -> Bool {
  after.size == before.size
    and every i, seat in before { not after[i].is_locked or after[i] == seat }
}

fn even_out<C: Ordered + Owned>(
  draft: [Seat],
  team_count: TeamCount,
  cost: pure fn([Seat]) -> C,
) -> List<Seat> {
  require seating.is_everyone_placed(draft, team_count)
  claim seating.is_everyone_placed(result, team_count) and has_same_players(result, draft)
  claim seating.are_sizes_even(result, team_count) and adds_no_locks(result, draft)
  claim if seating.are_sizes_even(draft, team_count) { result == draft }
  claim every other: List<Seat> {
    if is_alternative(other, draft, team_count) { has_same_locks(result, draft) }
  }

  var seats: List<Seat> = copy draft
  while not seating.are_sizes_even(seats, team_count) {
    invariant seating.is_everyone_placed(seats, team_count) and has_same_players(seats, draft)
    invariant if seating.are_sizes_even(draft, team_count) { seats == draft }
    invariant every other: List<Seat> {
      if is_alternative(other, draft, team_count) { has_same_locks(seats, draft) }
    }

    decreases unevenness(seats)

    var moves = evening_moves(seats, team_count, false)
    if moves.is_empty() {
      prove every other: List<Seat> { not is_alternative(other, seats, team_count) } by {
        forcing.locks_can_prevent_even_sizes(seats, other, team_count)
      }

      moves = evening_moves(seats, team_count, true)
    }

    // The largest team gives up a player first, since a smaller one may turn out to have room for
    // all its locks. Then a move that leaves nothing more to mend, so that fewer change shirts.
    best = moves.min_by(move => {
      after = moved(seats, move)
      from_size = team_size(seats, seats[move.at].team)
      (-from_size, not seating.keeps_rules(after, team_count), cost(after))
    })

    // This shows that the panic below can't happen.
    prove best is not none
    seats = moved(seats, best else panic("a team that's too large has a player"))
  }

  seats
}

// The difference in size between each two teams, added up.
spec fn unevenness(seats: [Seat]) -> Int {
  (a, b, c, d) =
    (team_size(seats, 0), team_size(seats, 1), team_size(seats, 2), team_size(seats, 3))
  (a - b).abs() + (a - c).abs() + (a - d).abs() + (b - c).abs() + (b - d).abs() + (c - d).abs()
}

// The moves from a team to one that's at least two smaller.
fn evening_moves(seats: [Seat], team_count: TeamCount, may_unlock: Bool) -> List<Move> {
  claim every move in result {
    move.at < seats.size
      and move.to < team_count
      and evens_out(seats, seats[move.at], move.to, may_unlock)
  }

  claim if result.is_empty() {
    every team in 0..team_count {
      every seat in seats { not evens_out(seats, seat, team, may_unlock) }
    }
  }

  all_moves(seats.size, team_count)
    .filter(move => evens_out(seats, seats[move.at], move.to, may_unlock))
}

fn evens_out(seats: [Seat], seat: Seat, to: Int, may_unlock: Bool) -> Bool {
  (may_unlock or not seat.is_locked) and team_size(seats, seat.team) - team_size(seats, to) > 1
}

fn spread_keepers<C: Ordered + Owned>(
  draft: [Seat],
  team_count: TeamCount,
  cost: pure fn([Seat]) -> C,
) -> List<Seat> {
  require seating.is_everyone_placed(draft, team_count), seating.are_sizes_even(draft, team_count)
  claim seating.keeps_rules(result, team_count) and has_same_locks(result, draft)
  claim if seating.keeps_rules(draft, team_count) { result == draft }

  var seats: List<Seat> = copy draft
  while not seating.are_keepers_spread(seats, team_count) {
    decreases seating.max_teams - teams_with_keeper(seats)

    moves = all_moves(seats.size, team_count)
      .filter(move => seating.can_fill_goal(seats, seats[move.at], move.to))
    best = moves.min_by(move => cost(with_goal_filled(seats, move, team_count, cost)))

    // This shows that the panic below can't happen.
    prove best is not none
    seats = with_goal_filled(seats, best else panic("a keeper can be spared"), team_count, cost)
  }

  seats
}

// Moves a spare keeper, and if that would leave the sizes uneven, sends someone to take their
// place.
fn with_goal_filled<C: Ordered + Owned>(
  seats: [Seat],
  move: Move,
  team_count: TeamCount,
  cost: pure fn([Seat]) -> C,
) -> List<Seat> {
  require move.at < seats.size, move.to < team_count
  require seating.can_fill_goal(seats, seats[move.at], move.to)
  require seating.is_everyone_placed(seats, team_count), seating.are_sizes_even(seats, team_count)
  claim is_alternative(result, seats, team_count)
  claim teams_with_keeper(result) > teams_with_keeper(seats)

  from = seats[move.at].team
  filled = moved(seats, move)
  if seating.is_larger(seats, from, move.to) { return filled }

  makers = List
    .filled_by(seats.size, at => at)
    .filter(at => seating.can_make_room(seats, seats[at], move.to))
  best = makers.min_by(at => cost(moved(filled, Move { at, to: from })))

  // This shows that the panic below can't happen.
  prove best is not none
  maker = best else panic("someone can make room")

  // The prover takes a minute to find these for itself.
  prove 0 <= maker < seats.size and seating.can_make_room(seats, seats[maker], move.to)
  prove filled[maker] == seats[maker] and seats[maker].team < team_count and from < team_count
  moved(filled, Move { at: maker, to: from })
}

fn all_moves(seat_count: Size, team_count: TeamCount) -> List<Move> {
  claim every move in result { move.at < seat_count and move.to < team_count }
  claim every at in 0..seat_count {
    every to in 0..team_count { result.has(Move { at, to }) }
  }

  var moves = List<Move>()
  for at in 0..seat_count {
    for to in 0..team_count { moves.push(Move { at, to }) }
  }

  moves
}

fn moved(seats: [Seat], move: Move) -> List<Seat> {
  require move.at < seats.size
  spec seat = seats[move.at]
  claim result == seats.with_item_at(move.at, Seat { player: seat.player, team: move.to })
  claim every team in 0..seating.max_teams {
    change = Int(team == move.to) - Int(team == seat.team)
    team_size(result, team) == team_size(seats, team) + change
      and keeper_count(result, team)
        == keeper_count(seats, team) + if seat.player.is_keeper() { change } else { 0 }
  }

  var after: List<Seat> = copy seats
  after[move.at] = Seat { player: seats[move.at].player, team: move.to }
  after
}
