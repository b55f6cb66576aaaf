// What it means for a change to who's playing to move nobody. It's only for claims.
import ./locks { keeps_locks }
import ./player { Player }
import ./seating { Seat }
import ./split { Split }

pub spec fn moves_nobody(after: [Seat], before: [Seat]) -> Bool {
  every seat in after {
    every earlier in before {
      earlier.player.id != seat.player.id or earlier.team == seat.team
    }
  }
}

// Whether these seats have the players in teams that keep the rules, with everyone who was in
// `before` left as they were.
pub spec fn is_undisturbed(seats: [Seat], players: [Player], before: Split) -> Bool {
  seats.map(seat => seat.player) == players
    and seating.keeps_rules(seats, before.team_count)
    and moves_nobody(seats, before.seats)
    and keeps_locks(seats, before.seats, before.team_count)
}

pub spec fn can_all_stay(players: [Player], before: Split) -> Bool {
  any seats: List<Seat> { is_undisturbed(seats, players, before) }
}

pub spec fn is_latecomer(player: Player, before: Split) -> Bool {
  every seat in before.seats { seat.player.id != player.id }
}

pub spec fn has_one_latecomer_at_most(players: [Player], before: Split) -> Bool {
  every at, player in players {
    every other_at, other in players {
      at == other_at or not is_latecomer(player, before) or not is_latecomer(other, before)
    }
  }
}

pub spec fn has_latecomers_on(team: Int, seats: [Seat], before: Split) -> Bool {
  every seat in seats { seat.team == team or not is_latecomer(seat.player, before) }
}

// Whether everyone could stay as they are, if the latecomers joined this team.
pub spec fn has_room_on(team: Int, players: [Player], before: Split) -> Bool {
  any seats: List<Seat> {
    is_undisturbed(seats, players, before) and has_latecomers_on(team, seats, before)
  }
}

pub proof fn one_team_has_room(players: [Player], before: Split) {
  require has_one_latecomer_at_most(players, before), can_all_stay(players, before)
  claim any team in 0..before.team_count { has_room_on(team, players, before) }

  prove every seats: List<Seat> {
    if is_undisturbed(seats, players, before) {
      any team in 0..before.team_count { has_room_on(team, players, before) }
    }
  } by {
    spec joined = seats.first_where(seat => is_latecomer(seat.player, before))?.team else 0
    prove has_latecomers_on(joined, seats, before)
    prove has_room_on(joined, players, before)
  }
}

pub proof fn there_is_one_way_to_stay(one: [Seat], other: [Seat], team: Int, before: Split) {
  require is_undisturbed(one, other.map(seat => seat.player), before)
  require moves_nobody(other, before.seats), keeps_locks(other, before.seats, before.team_count)
  require has_latecomers_on(team, one, before), has_latecomers_on(team, other, before)
  claim one == other

  prove one.size == other.size and every at, seat in other { one[at].player == seat.player }
  prove every at, seat in other { one[at].team == seat.team }

  locks.kept_locks_agree(one, other, before.seats, before.team_count)
}
