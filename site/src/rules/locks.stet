// What it means for locks to outlast a change to who's playing. It's only for claims. Seats come
// and go, so these follow each player by their id.
import ./forcing { has_same_locks }
import ./player { Player }
import ./seating { Seat, TeamCount }
import ./split { Split }

// Whether each player is locked just if they were before, and to the same team. A lock to a team
// that has gone doesn't count.
pub spec fn keeps_locks(after: [Seat], before: [Seat], team_count: TeamCount) -> Bool {
  every seat in after {
    every team in 0..team_count {
      (seat.is_locked and seat.team == team) == is_locked_to(team, seat.player.id, before)
    }
  }
}

// Whether there's any way to put these players in even teams, and keep the locks.
pub spec fn can_keep_locks(players: [Player], before: [Seat], team_count: TeamCount) -> Bool {
  any seats: List<Seat> {
    seats.map(seat => seat.player) == players
      and seating.is_everyone_placed(seats, team_count)
      and seating.are_sizes_even(seats, team_count)
      and keeps_locks(seats, before, team_count)
  }
}

// Whether just the players with these ids have lost their locks, and nobody has gained one.
pub spec fn is_unlocking(after: [Seat], before: [Seat], ids: [Int]) -> Bool {
  after.size == before.size and every at, seat in before {
    if seat.is_locked and not ids.has(seat.player.id) {
      after[at] == seat
    } else {
      not after[at].is_locked
    }
  }
}

pub spec fn is_locked_to(team: Int, id: Int, seats: [Seat]) -> Bool {
  any seat in seats {
    seat.player.id == id and seat.is_locked and seat.team == team
  }
}

pub spec fn has_distinct_ids(seats: [Seat]) -> Bool {
  every later, seat in seats {
    every earlier in 0..later { seats[earlier].player.id != seat.player.id }
  }
}

// Mending a draft that has the earlier locks keeps them, if that can be done at all.
pub proof fn mending_keeps_locks(
  mended: [Seat],
  draft: [Seat],
  before: [Seat],
  team_count: TeamCount,
) {
  require seating.is_everyone_placed(draft, team_count), keeps_locks(draft, before, team_count)
  require every other: List<Seat> {
    if forcing.is_alternative(other, draft, team_count) { has_same_locks(mended, draft) }
  }

  claim if can_keep_locks(draft.map(seat => seat.player), before, team_count) {
    keeps_locks(mended, before, team_count)
  }

  prove every other: List<Seat> {
    if other.map(seat => seat.player) == draft.map(seat => seat.player)
        and seating.is_everyone_placed(other, team_count)
        and keeps_locks(other, before, team_count) {
      has_same_locks(other, draft)
    }
  } by {
    kept_locks_agree(other, draft, before, team_count)
  }
}

// These two go from locks that are followed by id to locks that are compared seat by seat.
pub proof fn kept_locks_agree(one: [Seat], other: [Seat], before: [Seat], team_count: TeamCount) {
  require one.map(seat => seat.player) == other.map(seat => seat.player)
  require seating.is_everyone_placed(one, team_count), keeps_locks(one, before, team_count)
  require seating.is_everyone_placed(other, team_count), keeps_locks(other, before, team_count)
  claim has_same_locks(one, other)

  prove every seat in other {
    seat.is_locked == is_locked_to(seat.team, seat.player.id, before)
  }

  prove every seat in one {
    seat.is_locked == is_locked_to(seat.team, seat.player.id, before)
  }
}

pub proof fn listed_locks_agree(one: Split, other: Split) {
  require one.players() == other.players(), has_distinct_ids(other.seats)
  require one.locks() == other.locks()
  claim has_same_locks(one.seats, other.seats)

  prove every seat in other.seats {
    if seat.is_locked { is_locked_to(seat.team, seat.player.id, one.seats) }
  } by {
    locks_are_listed(one, seat)
  }

  prove every seat in one.seats {
    if seat.is_locked { is_locked_to(seat.team, seat.player.id, other.seats) }
  }
}

proof fn locks_are_listed(teams: Split, seat: Seat) {
  claim teams.locks().has((seat.player.id, seat.team))
    == is_locked_to(seat.team, seat.player.id, teams.seats)
}
