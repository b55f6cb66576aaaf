// The rules that any teams have to keep. A list of seats is only a draft, which may break them.
import json { Json }
import ./player { Player }

pub const max_teams = 4

pub type TeamCount = Int where 2 <= it <= max_teams
pub type Team = Int where 0 <= it < max_teams

// A player's place on a team. A locked player stays there when the rest are dealt again.
pub data Seat { player: Player, team: Team, is_locked: Bool = false }

pub Seat is Json

pub fn Seat.is_free_keeper(self) -> Bool { not @is_locked and @player.is_keeper() }
pub fn Seat.is_free_outfielder(self) -> Bool { not @is_locked and not @player.is_keeper() }

pub fn team_size(seats: [Seat], team: Int) -> Size { seats.count(seat => seat.team == team) }

pub fn keeper_count(seats: [Seat], team: Int) -> Size {
  seats.count(seat => seat.team == team and seat.player.is_keeper())
}

pub fn keeps_rules(seats: [Seat], team_count: TeamCount) -> Bool {
  is_everyone_placed(seats, team_count)
    and are_sizes_even(seats, team_count)
    and are_keepers_spread(seats, team_count)
}

pub fn is_everyone_placed(seats: [Seat], team_count: TeamCount) -> Bool {
  seats.all(seat => seat.team < team_count)
}

pub fn are_sizes_even(seats: [Seat], team_count: TeamCount) -> Bool {
  every a in 0..team_count {
    every b in 0..team_count { team_size(seats, a) - team_size(seats, b) <= 1 }
  }
}

// Whether one more on this team would leave no way to make even teams of `total` players.
pub fn is_full(team: Int, placed: [Seat], total: Size, team_count: TeamCount) -> Bool {
  least = total / team_count
  sizes = List.filled_by(team_count, other => team_size(placed, other))
  sizes[team] > least
    or (sizes[team] == least and sizes.count(size => size > least) >= total % team_count)
}

pub fn are_keepers_spread(seats: [Seat], team_count: TeamCount) -> Bool {
  every team in 0..team_count { seats.all(seat => not can_fill_goal(seats, seat, team)) }
}

// Whether this is a spare keeper who could go to a team that has none, and leave the sizes even.
pub fn can_fill_goal(seats: [Seat], seat: Seat, team: Int) -> Bool {
  seat.is_free_keeper()
    and keeper_count(seats, team) == 0
    and keeper_count(seats, seat.team) >= 2
    and (is_larger(seats, seat.team, team) or seats.any(other => can_make_room(seats, other, team)))
}

// Whether a team could take a keeper if this player went to take the keeper's old place.
pub fn can_make_room(seats: [Seat], seat: Seat, team: Int) -> Bool {
  seat.is_free_outfielder() and (seat.team == team or is_larger(seats, seat.team, team))
}

pub fn is_larger(seats: [Seat], team: Int, other: Int) -> Bool {
  team_size(seats, team) > team_size(seats, other)
}
