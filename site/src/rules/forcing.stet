// The rules in seating.stet look only a move or two ahead. These proofs show that that's enough:
// where they let the locks win, no other way to split the same players would have done better.
import ./seating { Seat, TeamCount, keeper_count, team_size }

// Whether `other` has the same players in even teams, and leaves every lock as it is in `seats`.
pub spec fn is_alternative(other: [Seat], seats: [Seat], team_count: TeamCount) -> Bool {
  seating.is_everyone_placed(other, team_count)
    and seating.are_sizes_even(other, team_count)
    and has_same_locks(other, seats)
}

pub spec fn has_same_locks(after: [Seat], before: [Seat]) -> Bool {
  after.size == before.size and every i, seat in before {
    after[i].player == seat.player
      and after[i].is_locked == seat.is_locked
      and (not seat.is_locked or after[i].team == seat.team)
  }
}

pub spec fn teams_with_keeper(seats: [Seat]) -> Int {
  Int(keeper_count(seats, 0) > 0)
    + Int(keeper_count(seats, 1) > 0)
    + Int(keeper_count(seats, 2) > 0)
    + Int(keeper_count(seats, 3) > 0)
}

// With no locks, no team has a second keeper while another has none.
pub proof fn keepers_spread_without_locks(
  seats: [Seat],
  team_count: TeamCount,
  doubled: Int,
  bare: Int,
) {
  require seating.keeps_rules(seats, team_count), every seat in seats { not seat.is_locked }
  require 0 <= doubled < team_count, 0 <= bare < team_count
  claim keeper_count(seats, doubled) < 2 or keeper_count(seats, bare) > 0
}

// With locks, no even split that honors them gives more teams a keeper.
pub proof fn only_locks_bunch_keepers(seats: [Seat], other: [Seat], team_count: TeamCount) {
  require seating.keeps_rules(seats, team_count), is_alternative(other, seats, team_count)
  claim teams_with_keeper(other) <= teams_with_keeper(seats)

  counts_add_up(seats)
  counts_add_up(other)
  counts_carry_over(other, seats)
  spread_in_counts(seats, team_count)
  prove every team in team_count..4 { team_size(seats, team) == 0 and team_size(other, team) == 0 }

  has_spare = any team in 0..4 {
    free_keepers(seats, team) > 0 and keeper_count(seats, team) >= 2
  }

  if not has_spare {
    // Each free keeper already has a goal to themselves, so one that's filled leaves another empty.
    prove every team in 0..4 {
      gain(other, seats, team) <= free_keepers(other, team) - free_keepers(seats, team)
    }
  } else if any team in 0..4 { gain(other, seats, team) > 0 } {
    // A team can gain a keeper only by growing, and the team that shrinks then loses its only one.
    sizes_are_near_average(seats, team_count)
    sizes_are_near_average(other, team_count)
    prove every team in 0..4 {
      gain(other, seats, team) <= team_size(other, team) - team_size(seats, team)
    }
  }
}

// If every team that's too large is wholly locked, then no even split honors the locks.
pub proof fn locks_can_prevent_even_sizes(seats: [Seat], other: [Seat], team_count: TeamCount) {
  require seating.is_everyone_placed(seats, team_count),
    not seating.are_sizes_even(seats, team_count)
  require every team in 0..team_count {
    every seat in seats {
      seat.is_locked or team_size(seats, seat.team) - team_size(seats, team) <= 1
    }
  }

  claim not is_alternative(other, seats, team_count)

  if is_alternative(other, seats, team_count) {
    counts_add_up(seats)
    counts_add_up(other)
    counts_carry_over(other, seats)
    prove every a in 0..team_count {
      every b in 0..team_count {
        team_size(seats, a) - team_size(seats, b) <= 1
          or free_keepers(seats, a) + free_outfielders(seats, a) == 0
      }
    }

    prove every team in team_count..4 {
      team_size(seats, team) == 0 and team_size(other, team) == 0
    }
  }
}

// This is 1 if the team has gained its first keeper, and -1 if it has lost its last.
spec fn gain(after: [Seat], before: [Seat], team: Int) -> Int {
  Int(keeper_count(after, team) > 0) - Int(keeper_count(before, team) > 0)
}

spec fn free_keepers(seats: [Seat], team: Int) -> Int {
  seats.count(seat => seat.team == team and seat.is_free_keeper())
}

spec fn free_outfielders(seats: [Seat], team: Int) -> Int {
  seats.count(seat => seat.team == team and seat.is_free_outfielder())
}

spec fn locked_keepers(seats: [Seat], team: Int) -> Int {
  seats.count(seat => seat.team == team and seat.is_locked and seat.player.is_keeper())
}

spec fn locked_outfielders(seats: [Seat], team: Int) -> Int {
  seats.count(seat => seat.team == team and seat.is_locked and not seat.player.is_keeper())
}

proof fn counts_add_up(seats: [Seat]) {
  claim every team in 0..4 {
    keeper_count(seats, team) == free_keepers(seats, team) + locked_keepers(seats, team)
  }

  claim every team in 0..4 {
    team_size(seats, team)
      == keeper_count(seats, team) + free_outfielders(seats, team) + locked_outfielders(seats, team)
  }

  claim seats.count(seat => seat.is_free_keeper())
    == free_keepers(seats, 0)
      + free_keepers(seats, 1)
      + free_keepers(seats, 2)
      + free_keepers(seats, 3)
  claim seats.count(seat => seat.is_free_outfielder())
    == free_outfielders(seats, 0)
      + free_outfielders(seats, 1)
      + free_outfielders(seats, 2)
      + free_outfielders(seats, 3)
}

proof fn counts_carry_over(after: [Seat], before: [Seat]) {
  require has_same_locks(after, before)
  claim every team in 0..4 { locked_keepers(after, team) == locked_keepers(before, team) }
  claim every team in 0..4 {
    locked_outfielders(after, team) == locked_outfielders(before, team)
  }

  claim after.count(seat => seat.is_free_keeper()) == before.count(seat => seat.is_free_keeper())
  claim after.count(seat => seat.is_free_outfielder())
    == before.count(seat => seat.is_free_outfielder())
}

proof fn spread_in_counts(seats: [Seat], team_count: TeamCount) {
  require seating.keeps_rules(seats, team_count)
  claim every doubled in 0..4 {
    every bare in 0..team_count {
      if free_keepers(seats, doubled) > 0
          and keeper_count(seats, doubled) >= 2
          and keeper_count(seats, bare) == 0 {
        team_size(seats, doubled) <= team_size(seats, bare)
          and free_outfielders(seats, bare) == 0
          and every third in 0..4 {
            team_size(seats, third) <= team_size(seats, bare) or free_outfielders(seats, third) == 0
          }
      }
    }
  }
}

pub proof fn sizes_are_near_average(seats: [Seat], team_count: TeamCount) {
  require seating.is_everyone_placed(seats, team_count), seating.are_sizes_even(seats, team_count)
  claim every team in 0..team_count { 0 <= team_size(seats, team) - seats.size / team_count <= 1 }

  prove seats.size
    == team_size(seats, 0) + team_size(seats, 1) + team_size(seats, 2) + team_size(seats, 3)
}
