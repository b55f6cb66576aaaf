// A swap of two players whom the organizer has picked. Unlike one that the page suggests, it may
// trade a keeper for an outfield player, widen the gap or break a request.
import ./seating { Seat, Team, keeper_count }
import ./split { Split }

// Why two players can't swap. The first two can only come of a change in another tab.
pub type Refusal =
  | not_playing
  | teammates
  | locked(name: Text)
  | only_keeper(name: Text, from: Team, to: Team)

pub fn swapped(teams: Split, one: Int, other: Int) -> Split {
  first = teams.find(one) else fail Refusal.not_playing
  second = teams.find(other) else fail Refusal.not_playing
  (first_seat, second_seat) = (teams.seats[first], teams.seats[second])
  if first_seat.team == second_seat.team { fail Refusal.teammates }
  if first_seat.is_locked { fail Refusal.locked(first_seat.player.name) }
  if second_seat.is_locked { fail Refusal.locked(second_seat.player.name) }
  check_goal(teams, first_seat, second_seat)
  check_goal(teams, second_seat, first_seat)

  var draft = copy teams.seats
  (draft[first].team, draft[second].team) = (second_seat.team, first_seat.team)
  Split.from_draft(draft, teams.team_count, _ => 0)
}

// The brief has keepers spread out unless locks force it, and a swap locks nobody.
fn check_goal(teams: Split, leaving: Seat, arriving: Seat) {
  if leaving.player.is_keeper()
      and not arriving.player.is_keeper()
      and keeper_count(teams.seats, leaving.team) == 1
      and keeper_count(teams.seats, arriving.team) > 0 {
    fail Refusal.only_keeper(leaving.player.name, leaving.team, arriving.team)
  }
}
