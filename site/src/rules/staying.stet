// What it means for a change to who's playing to move nobody. It's only for claims.
import ./locks { can_keep_locks, has_distinct_ids, keeps_locks }
import ./player { Player }
import ./seating { Seat, Team, keeper_count, team_size }
import ./split { Split }

pub spec fn moves_nobody(after: [Seat], before: [Seat]) -> Bool {
  every seat in after {
    every earlier in before {
      earlier.player.id != seat.player.id or earlier.team == seat.team
    }
  }
}

// The same, for two splits of one list of players.
pub spec fn has_same_sides(after: Split, before: Split) -> Bool {
  after.seats.map(seat => seat.team) == before.seats.map(seat => seat.team)
}

// Whether these seats have the players in teams that keep the rules, with everyone who was in
// `before` left as they were.
pub spec fn is_undisturbed(seats: [Seat], players: [Player], before: Split) -> Bool {
  seats.map(seat => seat.player) == players
    and seating.keeps_rules(seats, before.team_count)
    and moves_nobody(seats, before.seats)
    and keeps_locks(seats, before.seats, before.team_count)
}

pub spec fn can_all_stay(players: [Player], before: Split) -> Bool {
  any seats: List<Seat> { is_undisturbed(seats, players, before) }
}

pub spec fn is_latecomer(player: Player, before: Split) -> Bool {
  every seat in before.seats { seat.player.id != player.id }
}

pub spec fn has_one_latecomer_at_most(players: [Player], before: Split) -> Bool {
  every at, player in players {
    every other_at, other in players {
      at == other_at or not is_latecomer(player, before) or not is_latecomer(other, before)
    }
  }
}

// A new name or rating, or any other edit that leaves the same keepers, is no cause to move anyone.
pub proof fn an_edit_needs_no_move(players: [Player], before: Split) {
  require has_distinct_ids(before.seats), players.size == before.seats.size
  require every at, seat in before.seats { players[at].id == seat.player.id }
  claim can_keep_locks(players, before.seats, before.team_count)
  claim if every at, seat in before.seats { players[at].is_keeper() == seat.player.is_keeper() } {
    can_all_stay(players, before) and has_one_latecomer_at_most(players, before)
  }

  // Everyone can keep the seat that they had.
  seats = range_list(0, players.size).map(at => Seat { ..before.seats[at], player: players[at] })
  prove seats.map(seat => seat.player) == players
  prove every team in 0..4 { team_size(seats, team) == team_size(before.seats, team) }
  prove moves_nobody(seats, before.seats)
  prove keeps_locks(seats, before.seats, before.team_count)
  prove seating.is_everyone_placed(seats, before.team_count)
    and seating.are_sizes_even(seats, before.team_count)
  if every at, seat in before.seats { players[at].is_keeper() == seat.player.is_keeper() } {
    prove every team in 0..4 {
      keeper_count(seats, team) == keeper_count(before.seats, team)
    }

    prove is_undisturbed(seats, players, before)
  }
}

// No latecomer is cause to undo a lock. One who isn't a keeper is no cause to move anyone either,
// unless the keepers were bunched.
pub proof fn a_latecomer_fits_in(players: [Player], late: Size, before: Split) {
  require has_distinct_ids(before.seats), late < players.size, is_latecomer(players[late], before)
  require players[..late] + players[late + 1..] == before.players()
  claim can_keep_locks(players, before.seats, before.team_count)
  claim has_one_latecomer_at_most(players, before)
  claim if not players[late].is_keeper() and not are_keepers_bunched(before) {
    can_all_stay(players, before)
  }

  // They can always join the smallest team.
  smallest = smallest_team(before)
  seats =
    before.seats[..late] + [Seat { player: players[late], team: smallest }] + before.seats[late..]

  prove moves_nobody(seats, before.seats)
  prove seating.is_everyone_placed(seats, before.team_count)
    and seating.are_sizes_even(seats, before.team_count)
  if not players[late].is_keeper() and not are_keepers_bunched(before) {
    prove every team in 0..4 {
      keeper_count(seats, team) == keeper_count(before.seats, team)
    }

    prove is_undisturbed(seats, players, before)
  }
}

// Whether a team has two keepers while another has none, which only locks can bring about.
pub spec fn are_keepers_bunched(teams: Split) -> Bool {
  (any team in 0..teams.team_count { keeper_count(teams.seats, team) >= 2 })
    and any team in 0..teams.team_count { keeper_count(teams.seats, team) == 0 }
}

pub proof fn locks_matter_only_to_bunched_keepers(seats: [Seat], before: Split) {
  require seats.size == before.seats.size
  require every at, seat in before.seats {
    seats[at].player == seat.player and seats[at].team == seat.team
  }

  claim seating.is_everyone_placed(seats, before.team_count)
  claim seating.are_sizes_even(seats, before.team_count)
  claim are_keepers_bunched(before) or seating.keeps_rules(seats, before.team_count)

  prove every team in 0..4 {
    keeper_count(seats, team) == keeper_count(before.seats, team)
  }
}

spec fn smallest_team(teams: Split) -> Team {
  claim result < teams.team_count
  claim every team in 0..teams.team_count {
    team_size(teams.seats, result) <= team_size(teams.seats, team)
  }

  range_list(0, teams.team_count).min_by(team => team_size(teams.seats, team)) else 0
}

pub spec fn has_latecomers_on(team: Int, seats: [Seat], before: Split) -> Bool {
  every seat in seats { seat.team == team or not is_latecomer(seat.player, before) }
}

// Whether everyone could stay as they are, if the latecomers joined this team.
pub spec fn has_room_on(team: Int, players: [Player], before: Split) -> Bool {
  any seats: List<Seat> {
    is_undisturbed(seats, players, before) and has_latecomers_on(team, seats, before)
  }
}

pub proof fn one_team_has_room(players: [Player], before: Split) {
  require has_one_latecomer_at_most(players, before), can_all_stay(players, before)
  claim any team in 0..before.team_count { has_room_on(team, players, before) }

  prove every seats: List<Seat> {
    if is_undisturbed(seats, players, before) {
      any team in 0..before.team_count { has_room_on(team, players, before) }
    }
  } by {
    spec joined = seats.first_where(seat => is_latecomer(seat.player, before))?.team else 0
    prove has_latecomers_on(joined, seats, before)
  }
}

pub proof fn there_is_one_way_to_stay(one: [Seat], other: [Seat], team: Int, before: Split) {
  require is_undisturbed(one, other.map(seat => seat.player), before)
  require moves_nobody(other, before.seats), keeps_locks(other, before.seats, before.team_count)
  require has_latecomers_on(team, one, before), has_latecomers_on(team, other, before)
  claim one == other

  locks.kept_locks_agree(one, other, before.seats, before.team_count)
}
