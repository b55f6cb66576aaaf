// A swap of two players whom the organizer has picked. Unlike one that the page suggests, it may
// trade a keeper for an outfield player, widen the gap or break a request.
import ./dealing
import ./seating { Seat, Team, TeamCount, keeper_count, team_size }
import ./split { Split }

// Why two players can't swap. The first two can only come of a change in another tab.
pub type Refusal =
  | not_playing
  | teammates
  | locked(name: Text)
  | only_keeper(name: Text, from: Team, to: Team)

// Fails with the reason, if the two can't swap.
pub fn with_picked_swap(teams: Split, one: Int, other: Int) -> Split {
  claim succeeds == is_possible(teams, one, other)
  claim if succeeds {
    have_changed_places(result, teams, one, other) and dealing.is_redeal(result, teams)
  }

  claim if fails refusal { is_true(refusal, teams, one, other) }

  first = teams.find(one) else fail Refusal.not_playing
  second = teams.find(other) else fail Refusal.not_playing
  (first_seat, second_seat) = (teams.seats[first], teams.seats[second])
  if first_seat.team == second_seat.team { fail Refusal.teammates }
  if first_seat.is_locked { fail Refusal.locked(first_seat.player.name) }
  if second_seat.is_locked { fail Refusal.locked(second_seat.player.name) }

  // SPEC.md has keepers spread out unless locks force it, and a swap locks nobody.
  proof only_a_wasted_keeper_breaks_the_rules(teams, first, second)
  if wastes_a_keeper(teams, first_seat, second_seat) {
    fail Refusal.only_keeper(first_seat.player.name, first_seat.team, second_seat.team)
  }

  if wastes_a_keeper(teams, second_seat, first_seat) {
    fail Refusal.only_keeper(second_seat.player.name, second_seat.team, first_seat.team)
  }

  var draft = copy teams.seats
  (draft[first].team, draft[second].team) = (second_seat.team, first_seat.team)
  Split.from_draft(draft, teams.team_count)
}

// Whether a team would give up its only keeper to one that needs none, and get none back.
fn wastes_a_keeper(teams: Split, leaving: Seat, arriving: Seat) -> Bool {
  leaving.player.is_keeper()
    and not arriving.player.is_keeper()
    and keeper_count(teams.seats, leaving.team) == 1
    and keeper_count(teams.seats, arriving.team) > 0
}

// Whether the two are unlocked opponents, and the teams would keep the rules with them swapped.
pub spec fn is_possible(teams: Split, one: Int, other: Int) -> Bool {
  first = teams.find(one) else return false
  second = teams.find(other) else return false
  teams.seats[first].team != teams.seats[second].team
    and not teams.seats[first].is_locked
    and not teams.seats[second].is_locked
    and seating.keeps_rules(exchanged(teams.seats, first, second), teams.team_count)
}

// Whether the two have changed places, and that's all.
pub spec fn have_changed_places(after: Split, before: Split, one: Int, other: Int) -> Bool {
  first = before.find(one) else return false
  second = before.find(other) else return false
  after.seats == exchanged(before.seats, first, second)
}

spec fn exchanged(seats: [Seat], first: Int, second: Int) -> [Seat] {
  require 0 <= first < seats.size, 0 <= second < seats.size

  seats
    .with_item_at(first, Seat { ..seats[first], team: seats[second].team })
    .with_item_at(second, Seat { ..seats[second], team: seats[first].team })
}

// Whether what the organizer is told is so.
pub spec fn is_true(refusal: Refusal, teams: Split, one: Int, other: Int) -> Bool {
  first = teams.find(one) else return refusal == :not_playing
  second = teams.find(other) else return refusal == :not_playing
  pair = [teams.seats[first], teams.seats[second]]
  match refusal {
    :not_playing => false
    :teammates => pair[0].team == pair[1].team
    :locked(name) => any seat in pair { seat.player.name == name and seat.is_locked }
    :only_keeper(name, from, to) => keeper_count(teams.seats, from) == 1
      and keeper_count(teams.seats, to) > 0
      and (any seat in pair {
        seat.player.name == name and seat.team == from and seat.player.is_keeper()
      })
      and any seat in pair { seat.team == to and not seat.player.is_keeper() }
  }
}

proof fn only_a_wasted_keeper_breaks_the_rules(teams: Split, first: Size, second: Size) {
  require first < teams.seats.size, second < teams.seats.size
  require not teams.seats[first].is_locked, not teams.seats[second].is_locked
  require teams.seats[first].team != teams.seats[second].team

  spec one = teams.seats[first]
  spec other = teams.seats[second]
  spec after = exchanged(teams.seats, first, second)
  claim seating.keeps_rules(after, teams.team_count)
    == (not wastes_a_keeper(teams, one, other) and not wastes_a_keeper(teams, other, one))

  prove every team in 0..4 { team_size(after, team) == team_size(teams.seats, team) }
  prove every team in 0..4 {
    gain = Int(other.player.is_keeper()) - Int(one.player.is_keeper())
    keeper_count(after, team)
      == keeper_count(teams.seats, team)
        + (if team == one.team { gain } else if team == other.team { -gain } else { 0 })
  }

  // Swapping back would fill the goal.
  if wastes_a_keeper(teams, one, other) {
    prove seating.can_make_room(after, after[second], one.team)
    prove seating.can_fill_goal(after, after[first], one.team)
    proof no_goal_can_be_filled(after, teams.team_count, first, one.team)
  } else if wastes_a_keeper(teams, other, one) {
    prove seating.can_make_room(after, after[first], other.team)
    prove seating.can_fill_goal(after, after[second], other.team)
    proof no_goal_can_be_filled(after, teams.team_count, second, other.team)
  } else {
    // If a goal could be filled now, then one could have been filled before.
    prove every team in 0..teams.team_count {
      every at in 0..after.size { not seating.can_fill_goal(after, after[at], team) }
    } by {
      no_goal_can_be_filled(teams.seats, teams.team_count, first, team)
      no_goal_can_be_filled(teams.seats, teams.team_count, second, team)
      no_goal_can_be_filled(teams.seats, teams.team_count, at, team)
      no_goal_can_be_filled(teams.seats, teams.team_count, at, one.team)
      no_goal_can_be_filled(teams.seats, teams.team_count, at, other.team)
    }
  }
}

proof fn no_goal_can_be_filled(seats: [Seat], team_count: TeamCount, at: Size, team: Team) {
  require at < seats.size, team < team_count
  claim if seating.keeps_rules(seats, team_count) {
    not seating.can_fill_goal(seats, seats[at], team)
  }
}
